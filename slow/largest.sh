#!/bin/sh
# Audits the built program, $PROGRAM, at the size of a major airport. It takes about 6 minutes.
set -eu
audit=$(cd "$(dirname "$0")/../test" && pwd)/large.py
folder=$(mktemp -d)
trap 'rm -r "$folder"' EXIT
cd "$folder"
python3 "$audit" 24 30 36 2000
