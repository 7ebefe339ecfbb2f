#!/bin/sh
# Tests the output and exit codes of the built program, $PROGRAM. It runs in an empty folder.
set -eu

# Runs a command, saves what it prints in the files out and err, and checks its exit code.
expect_exit() {
  expected_code=$1
  shift
  code=0
  "$@" > out 2> err || code=$?
  if [ "$code" != "$expected_code" ]; then
    echo "$*: expected exit code $expected_code, but got $code: $(cat err)"
    exit 1
  fi
}

expect_text() {
  grep -qF -- "$2" "$1" || { echo "expected '$2' in $1, but got: $(cat "$1")"; exit 1; }
}

printf '.SH OPTIONS\n.TP\n\\-o, \\-\\-output=FILE\nwrite there\n' | gzip > page.1.gz
expect_exit 0 "$PROGRAM" page.1.gz
expect_text out '   3  -o FILE, --output=FILE  required, line 3  write there'

# A warning that can't be written changes nothing else.
printf '.SH OPTIONS\nFor example:\n.IP -z\nzap\n' > example.1
expect_exit 0 sh -c '"$PROGRAM" example.1 2> /dev/full'
expect_text out 'The page defines no options.'

expect_exit 1 "$PROGRAM" /dev/null
expect_text err 'no .SH heading'

yes .PP | expect_exit 1 "$PROGRAM"
expect_text err 'larger than 16 MiB'

expect_exit 2 "$PROGRAM" missing
expect_text err 'no such file or folder'

expect_exit 0 "$PROGRAM" --help
expect_text out usage
