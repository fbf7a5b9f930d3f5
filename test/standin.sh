#!/bin/sh
# Tests what Go gets when the library stops on a failed check. It links a copy of the Go package
# with a stand-in that does stop. It needs Go and a C compiler.
set -e

copy=$(mktemp -d)
trap 'rm -rf "$copy"' EXIT

cd hosts/go
cp -R go.mod *.go *.[ch] internal testdata/standin/*.go "$copy"
stet build --lib c testdata/standin/standin.stet --name cutsnap -o "$copy/lib"

# The package's other tests are copied for their helpers, and would fail against the stand-in.
cd "$copy"
go vet .
go test -count=1 -run '^TestStop' .
