#!/bin/sh
# Checks what the built program, PROGRAM, says about its command line, and how it exits.
set -eu

expect_status() {
  expected=$1
  shift
  status=0
  "$PROGRAM" "$@" >stdout 2>stderr || status=$?
  [ "$status" = "$expected" ] || { echo "$*: exited with $status, not $expected"; exit 1; }
}

expect_text() {
  grep -qF -- "$2" "$1" || { echo "$1 doesn't say: $2"; cat "$1"; exit 1; }
}

expect_status 0 --help
expect_text stdout "--seed N"

expect_status 2 --seed x
expect_text stderr "--seed has to be an integer"

expect_status 2 extra
