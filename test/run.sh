#!/bin/sh
# Tests the output and exit codes of the built program, $PROGRAM. It runs in an empty folder.
set -eu

# Runs a command, saves what it prints in the files out and err, and checks its exit code.
expect_exit() {
  expected_code=$1
  shift
  code=0
  "$@" > out 2> err || code=$?
  if [ "$code" != "$expected_code" ]; then
    echo "$*: expected exit code $expected_code, but got $code: $(cat err)"
    exit 1
  fi
}

expect_text() {
  grep -qF -- "$2" "$1" || { echo "expected '$2' in $1, but got: $(cat "$1")"; exit 1; }
}

printf '"Fee" means money.\nPay the Fees to Jo Bloggs now.\n' > agreement
expect_exit 1 "$PROGRAM" report agreement
expect_text out 'agreement:2: "Jo Bloggs" in: Pay the Fees to Jo Bloggs now.'

echo 'Jo Bloggs' > names
expect_exit 0 "$PROGRAM" report --names names agreement
expect_text out '1 definition and 1 use: 0 undefined'

expect_exit 2 "$PROGRAM" report missing
expect_text err 'no such file or folder'

expect_exit 0 "$PROGRAM" --help
expect_text out usage
