#!/bin/sh
# Builds the library, and runs the Go tests against it.
set -e

stet build captions.stet --lib c -o go/lib
cd go
go vet ./...
go test -count=1 ./...
