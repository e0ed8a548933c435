#!/bin/sh
# Tries the built program, $PROGRAM, with real files, pipes and exit codes.
set -eu

expect_exit() {
  expected=$1
  shift
  code=0
  "$@" > out 2> err || code=$?
  [ "$code" = "$expected" ] || { echo "$*: exit code $code, not $expected: $(cat err)"; exit 1; }
}

expect_text() {
  grep -qF -- "$2" "$1" || { echo "expected '$2' in $1, but got: $(cat "$1")"; exit 1; }
}

sample=$(dirname "$0")/../sample
for name in opening bridge; do
  expect_exit 0 "$PROGRAM" "$sample/$name.plan"
  diff "$sample/$name.out" out
done

printf 'task a after b: 1\ntask b after a: 1\n' | expect_exit 1 "$PROGRAM"
expect_text err 'circular dependency: a after b after a'

expect_exit 2 "$PROGRAM" missing
expect_text err 'no such file or folder'

if [ -w /dev/full ]; then
  expect_exit 3 sh -c '"$PROGRAM" "$1" > /dev/full' sh "$sample/bridge.plan"
  expect_text err 'the output is incomplete'
fi
