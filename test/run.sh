#!/bin/sh
# Tests the files and exit codes of the built program, $PROGRAM. It runs in an empty folder.
set -eu

expect_exit() {
  expected_code=$1
  shift
  code=0
  "$@" > out 2> err || code=$?
  if [ "$code" != "$expected_code" ]; then
    echo "$*: expected exit code $expected_code, but got $code: $(cat err)"
    exit 1
  fi
}

printf 'table pets 2 rows\n  id key\n' > pets.tables
expect_exit 0 "$PROGRAM" pets.tables --out new/folder
printf 'id\n1\n2\n' | diff - new/folder/pets.csv

printf 'table pets\n' > bad.tables
expect_exit 1 "$PROGRAM" bad.tables --out refused
test ! -e refused

expect_exit 2 "$PROGRAM" missing --out unused
expect_exit 3 "$PROGRAM" pets.tables --out bad.tables
expect_exit 0 "$PROGRAM" --help
