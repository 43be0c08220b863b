#!/bin/sh
# Tests the output and exit codes of the built program, $PROGRAM. It runs in an empty folder.
set -eu
umask 022

# Runs a command, saves what it prints in the files out and err, and checks its exit code.
expect_exit() {
  expected_code=$1
  shift
  code=0
  "$@" > out 2> err || code=$?
  if [ "$code" != "$expected_code" ]; then
    echo "$*: expected exit code $expected_code, but got $code: $(cat err)"
    exit 1
  fi
}

expect_text() {
  grep -qF -- "$2" "$1" || { echo "expected '$2' in $1, but got: $(cat "$1")"; exit 1; }
}

echo 2027-01-18 > holidays
expect_exit 0 "$PROGRAM" calendar books visa holidays --window 2
expect_exit 0 "$PROGRAM" status books
expect_text out 'network visa: window of 2 settlement days, 1 holiday'

# The ledger holds the fingerprints of cards, so no other user may read it.
expect_exit 0 "$PROGRAM" calendar new/books visa holidays --window 2
open_to_others=$(ls -ld books books/* new new/books | grep -v '^....------' || true)
[ -z "$open_to_others" ] || { echo "not private: $open_to_others"; exit 1; }

# A card number isn't shown even if it's in the name of a folder that isn't private.
mkdir dispute-4111111111111111
if "$PROGRAM" calendar dispute-4111111111111111 visa holidays --window 2 2>&1 | grep 1111; then
  exit 1
fi

# Nor if it's in a link's target, other digits touch it or letters split it. The warning stays.
mkdir dispute-4111111111111111/books
ln -s dispute-4111111111111111 current
mkdir case-41111111111111112712 202701074111111111111111 4111x1111x1111x1111
for ledger in current/books case-41111111111111112712 202701074111111111111111 4111x1111x1111x1111
do
  expect_exit 0 "$PROGRAM" calendar "$ledger" visa holidays --window 2
  expect_text err 'open to other users'
  if grep 1111 err; then exit 1; fi
done

expect_exit 3 "$PROGRAM" calendar books visa missing --window 2
expect_text err 'no such file or folder'

expect_exit 0 "$PROGRAM" --help
expect_text out usage
