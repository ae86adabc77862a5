#!/bin/sh
# Runs test/new_program.py with nothing cached, since a proof that this machine has kept may be one
# that a user's wouldn't find. Then proves all of the package's claims from that program.
set -eu
cd "$(dirname "$0")/.."
folder=$(mktemp -d)
trap 'rm -rf "$folder"' EXIT
export STET_CACHE="$folder/cache"

test/new_program.py "$folder/app"
(cd "$folder/app" && stet prove deps)
