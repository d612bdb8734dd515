#!/bin/sh
# Tests the output and exit codes of the built program, $PROGRAM. It runs in an empty folder.
set -eu

# Runs a command, saves what it prints in the files out and err, and checks its exit code.
expect_exit() {
  expected_code=$1
  shift
  code=0
  "$@" > out 2> err || code=$?
  if [ "$code" != "$expected_code" ]; then
    echo "$*: expected exit code $expected_code, but got $code: $(cat err)"
    exit 1
  fi
}

expect_text() {
  grep -qF -- "$2" "$1" || { echo "expected '$2' in $1, but got: $(cat "$1")"; exit 1; }
}

printf 'people Ann Ben\npets dog cat\nhouses red blue\n' > names
printf 'add Ann is with dog\nwithdraw 1\ngrid\n' > commands
expect_exit 0 "$PROGRAM" names - < commands
expect_text out '+ Ben is with cat'
expect_text out '- Ben is with cat'
expect_text out 'The old helper agrees.'

# The sample puzzle has 48 cells, and hints fill them all.
yes hint | head -n 49 > hints
expect_exit 0 "$PROGRAM" --quiet "$(dirname "$0")/../puzzles/street.txt" hints
expect_text out 'The puzzle is solved!'

expect_exit 1 "$PROGRAM" commands
expect_text err 'commands:1: name the people, pets and houses first'

expect_exit 2 "$PROGRAM" missing
expect_text err 'no such file or folder'

expect_exit 3 sh -c '"$0" names commands > /dev/full' "$PROGRAM"
expect_text err 'output was lost'

expect_exit 0 "$PROGRAM" --help
expect_text out usage
