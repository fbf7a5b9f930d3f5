#!/bin/sh
# Builds the library, and runs the Go tests against it. It needs Go and a C compiler.
set -e

stet build --lib c cutsnap.stet -o hosts/go/lib
cd hosts/go
go vet ./...
go test -count=1 ./...
