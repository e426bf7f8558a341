#!/bin/sh
# Builds the library, and runs the Go tests against it.
set -e

stet build recovery.stet --lib c -o hosts/go/recovery/lib
cd hosts/go
go vet ./...
go test -count=1 ./...
