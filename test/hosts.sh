#!/bin/sh
# Builds the library, and runs the Go tests against it with cgo's strictest pointer checks.
set -e

stet build --lib c cropquestion.stet -o hosts/go/lib
cd hosts/go
go vet ./...
GOEXPERIMENT=cgocheck2 go test -count=1 ./...
