#!/bin/sh
# Tests the output and exit codes of the built program, $PROGRAM. It runs in an empty folder.
set -eu

# Runs a command, saves what it prints in the files out and err, and checks its exit code.
expect_exit() {
  expected_code=$1
  shift
  code=0
  "$@" > out 2> err || code=$?
  if [ "$code" != "$expected_code" ]; then
    echo "$*: expected exit code $expected_code, but got $code: $(cat err)"
    exit 1
  fi
}

expect_text() {
  grep -qF -- "$2" "$1" || { echo "expected '$2' in $1, but got: $(cat "$1")"; exit 1; }
}

mkdir old
echo intro > old/week1-2019-10-07-intro.md
printf 'term 2020-01-13 to 2020-03-20\ndays Tue\n' > calendar
expect_exit 0 "$PROGRAM" preview old calendar
expect_text out week1-2020-01-14-intro.md

expect_exit 0 "$PROGRAM" --help
expect_text out usage
