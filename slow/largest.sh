#!/bin/sh
# Audits the built program, $PROGRAM, at the size of a major airport, without exits, with them,
# and with a minimum move. It takes about half an hour.
set -eu
tests=$(cd "$(dirname "$0")/../test" && pwd)
folder=$(mktemp -d)
trap 'rm -r "$folder"' EXIT
cd "$folder"
python3 "$tests/large.py" 24 30 36 2000
python3 "$tests/large_exits.py" 24 30 36 2000
rm exits.csv
python3 "$tests/large_minimum.py" 24 30 36 2000
