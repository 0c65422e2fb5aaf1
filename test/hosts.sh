#!/bin/sh
set -e

# Builds the library, and runs the Go package's tests with every pointer passed to C checked.
stet build newhire.stet --lib c -o hosts/go/lib
cd hosts/go
go vet ./...
GOEXPERIMENT=cgocheck2 go test -count=1 ./...
