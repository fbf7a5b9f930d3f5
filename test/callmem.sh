#!/bin/sh
# Tests the allocator that the Go package gives the library. It needs a C compiler.
set -e

folder=$(mktemp -d)
trap 'rm -rf "$folder"' EXIT

cc -O1 -Wall -pthread hosts/go/testdata/callmem/stress.c -o "$folder/stress"
"$folder/stress"
