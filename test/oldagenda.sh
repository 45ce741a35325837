#!/bin/sh
# Runs the old Go module's own tests.
set -eu

export GOCACHE="$PWD/cache" GOTOOLCHAIN=local
cd "$(dirname "$0")/../oldagenda"
go test ./...
