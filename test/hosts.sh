#!/bin/sh
set -e

# Builds the library, and runs the Go package's tests with every pointer passed to C checked.
stet build newhire.stet --lib c -o hosts/go/lib
cd hosts/go
go vet ./...
GOEXPERIMENT=cgocheck2 go test -count=1 ./...

# README.md's first program has to print what the page says.
first_block() {
  awk -v fence='```' -v language="$1" '
    inside && $0 == fence { exit }
    inside { print }
    $0 == fence language { inside = 1 }
  ' ../../README.md
}

example=$(mktemp -d)
trap 'rm -r "$example"' EXIT
first_block go > "$example/main.go"
go run "$example/main.go" > "$example/printed"
first_block text | diff - "$example/printed"
