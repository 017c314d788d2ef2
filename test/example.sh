#!/bin/sh
# Runs the README's commands on the example log, and on that log cut short as a timeout would.
set -eu
project=$(dirname "$0")/..
trace=$project/examples/tree.log

expect_exit() {
  expected_code=$1
  shift
  code=0
  "$@" > out 2> err || code=$?
  [ "$code" = "$expected_code" ] || { echo "$*: exited with $code: $(cat err)"; exit 1; }
}

expect_exit 1 "$PROGRAM" report "$trace"
sed -n '/^    Found 2/,/176-239/p' "$project/README.md" | cut -c 5- > expected
head -n 17 out | diff expected -

expect_exit 1 "$PROGRAM" report --from 244 "$trace"
sed -n '/^    From line 244/,/^    Found/p' "$project/README.md" | cut -c 5- > expected
head -n 3 out | diff expected -

expect_exit 0 "$PROGRAM" branches "$trace"
grep -q 'conflict, discarded at 243  (red node)' out

expect_exit 0 "$PROGRAM" ancestry "$trace" 271
[ "$(awk 'NR > 1 { printf "%s ", $1 }' out)" = "250 257 264 271 " ]

lemma=$project/test/traces/new_lemma
expect_exit 1 "$PROGRAM" compare "$lemma.before.log" "$lemma.after.log"
sed -n '/^    Loops: /,/+1  root_valid/p' "$project/README.md" | cut -c 5- | diff - out

{ head -n 249 "$trace"; printf '[instance] 0x5'; } > cut
expect_exit 1 "$PROGRAM" report - < cut
grep -q 'Found 1 runaway episode,' out
grep -q 'line 250 is cut off' err
