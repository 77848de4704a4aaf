#!/bin/sh
# Tests the output and exit codes of the built program, $PROGRAM. It runs in an empty folder.
set -eu
example=$(dirname "$0")/../example

# Runs a command, saves what it prints in the files out and err, and checks its exit code.
expect_exit() {
  expected_code=$1
  shift
  code=0
  "$@" > out 2> err || code=$?
  if [ "$code" != "$expected_code" ]; then
    echo "$*: expected exit code $expected_code, but got $code: $(cat err)"
    exit 1
  fi
}

expect_text() {
  grep -qF -- "$2" "$1" || { echo "expected '$2' in $1, but got: $(cat "$1")"; exit 1; }
}

expect_exit 0 "$PROGRAM" "$example" --cap 1
expect_text out 'Largest rise    1.00 dB, with a cap of 1.00 dB'
expect_text out 'Neighborhoods that gain'
expect_text out 'Neighborhoods that lose'

# The same study always gives the same report.
"$PROGRAM" "$example" --cap 1 | diff out -

# The example is small enough for 64 tries by default, and one try doesn't get as far.
"$PROGRAM" "$example" --cap 1 --tries 64 | diff out -
expect_exit 0 "$PROGRAM" "$example" --cap 1 --tries 1
if "$PROGRAM" "$example" --cap 1 | cmp -s out -; then
  echo "--tries made no difference"
  exit 1
fi

# A report that can't be written mustn't look like a success.
expect_exit 3 sh -c '"$0" "$1" --cap 1 > /dev/full' "$PROGRAM" "$example"
expect_text err 'the output is incomplete'

expect_exit 2 "$PROGRAM" missing --cap 1
expect_text err 'no such file or folder'

# An optional file that's there but can't be read mustn't count as absent.
mkdir study
cp "$example"/*.csv study
echo 'period,aircraft,runway,track' > outside.csv
for name in exits.csv bans.csv; do
  for make in 'mkdir' 'ln -s nowhere' 'ln -s ../outside.csv' "ln -s $name" 'printf "\377" >'; do
    rm -f "study/$name"
    eval "$make study/$name"
    expect_exit 2 "$PROGRAM" study --cap 1
    expect_text err "$name"
    rm -r "study/$name"
  done
done

expect_exit 0 "$PROGRAM" --help
expect_text out usage
