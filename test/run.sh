#!/bin/sh
# Tests the output and exit codes of the built program, $PROGRAM. It runs in an empty folder.
set -eu

# Runs a command, saves what it prints in the files out and err, and checks its exit code.
expect_exit() {
  expected_code=$1
  shift
  code=0
  "$@" > out 2> err || code=$?
  if [ "$code" != "$expected_code" ]; then
    echo "$*: expected exit code $expected_code, but got $code: $(cat err)"
    exit 1
  fi
}

expect_text() {
  grep -qF -- "$2" "$1" || { echo "expected '$2' in $1, but got: $(cat "$1")"; exit 1; }
}

printf '>a\nTGATTACAGG\n>b\nCCTGTAATCC\n' > in.fa
expect_exit 0 "$PROGRAM" in.fa -k 6 -o plot.ppm
expect_text out '9  -       a               2     10  b               1      9         1'
expect_text plot.ppm P6

# A PPM is often piped to a converter.
mkfifo pipe
timeout 20 cat pipe > piped.ppm &
expect_exit 0 "$PROGRAM" in.fa -k 6 -o pipe
wait
cmp plot.ppm piped.ppm

expect_exit 2 "$PROGRAM" missing.fa -o plot.ppm
expect_text err 'no such file or folder'

expect_exit 0 "$PROGRAM" --help
expect_text out usage
