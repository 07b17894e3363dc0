#!/bin/sh
# Builds the library, and runs the Go tests against it with cgo's strictest pointer checks. Their
# threads get small stacks, as they do on some systems, so that a deep recursion shows up.
set -e

stet build --lib c cropquestion.stet -o hosts/go/lib
cd hosts/go
go vet ./...
GOEXPERIMENT=cgocheck2 go test -count=1 -exec "sh -c 'ulimit -s 256 && exec \"\$@\"' sh" ./...
