#!/bin/sh
# Tests the output and exit codes of the built program, $PROGRAM. It runs in an empty folder.
set -eu

# Runs a command, saves what it prints in the files out and err, and checks its exit code.
expect_exit() {
  expected_code=$1
  shift
  code=0
  "$@" > out 2> err || code=$?
  if [ "$code" != "$expected_code" ]; then
    echo "$*: expected exit code $expected_code, but got $code: $(cat err)"
    exit 1
  fi
}

expect_text() {
  grep -qF -- "$2" "$1" || { echo "expected '$2' in $1, but got: $(cat "$1")"; exit 1; }
}

printf 'source MIC\nsound MIC.out:1 crowd crowd mono\nserver VT\ncable MIC.out to VT.a delay 7\n' > dump
printf 'server,input,channel,sound,side,delay_ms\nVT,a,1,crowd,,7\n' > sheet
expect_exit 0 "$PROGRAM" sheet dump
expect_text out 'VT.a:1  ok: crowd at 7 ms'

printf 'VT,a,2,crowd,,7\n' >> sheet
expect_exit 1 "$PROGRAM" sheet dump
expect_text out 'VT.a:2  SILENCE'

expect_exit 2 "$PROGRAM" sheet missing
expect_text err 'no such file or folder'

expect_exit 0 "$PROGRAM" --help
expect_text out usage
expect_text out '--server NAME'
