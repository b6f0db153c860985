#!/bin/sh
# Builds the library for Go, and runs the Go tests. It runs in the package's folder.
set -e

stet build bundler.stet --lib c -o go/bundler/lib
cd go
go vet ./...
go test -race -count=1 ./...
