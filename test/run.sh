#!/bin/sh
# Tests the output and exit codes of the built program, $PROGRAM. It runs in an empty folder.
set -eu

# Runs the program, and checks its exit code and that it printed the text.
expect() {
  expected_code=$1
  expected_text=$2
  shift 2
  code=0
  "$PROGRAM" "$@" > out 2>&1 || code=$?
  if [ "$code" != "$expected_code" ] || ! grep -qF -- "$expected_text" out; then
    echo "$*: expected $expected_code and '$expected_text', but got $code and: $(cat out)"
    exit 1
  fi
}

expect 0 usage --help
expect 2 'no registry' count
expect 0 ready init
expect 0 'Added A.' add A --date 2027-01-03 --place Hoanib

# The longest identifier has to fit in a file's name.
longest=$(printf '%0200d' 7)
expect 0 Added add "$longest" --date 2027-01-04 --place Hoanib
expect 0 '2 giraffes in 2 sightings' count

# The limits in package.stet have to let it save in a registry that's named on the command line.
expect 0 ready -r west init
for id in A B; do expect 0 Added -r west add "$id" --date 2027-01-03 --place Purros; done
expect 0 Merged -r west same A B --by Uapi
