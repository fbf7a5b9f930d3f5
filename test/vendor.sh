#!/bin/sh
# Builds the demo as a module of its own that vendors the package, and runs it. It needs Go and a C
# compiler.
set -e

copy=$(mktemp -d)
trap 'rm -rf "$copy"' EXIT

# The scripts run side by side, so this one builds the library into a copy of the package.
mkdir "$copy/package" "$copy/caller"
cp hosts/go/go.mod hosts/go/*.go hosts/go/*.[ch] "$copy/package"
cp hosts/go/cmd/snapdemo/* "$copy/caller"
stet build --lib c cutsnap.stet -o "$copy/package/lib"

cd "$copy/caller"
go mod init caller
go mod edit -require cutsnap@v0.0.0 -replace cutsnap=../package
go mod vendor
rm -r ../package
go test -mod=vendor -count=1 .
