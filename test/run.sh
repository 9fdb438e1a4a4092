#!/bin/sh
# Tests the output and exit codes of the built program, $PROGRAM. It runs in an empty folder.
set -eu

# Runs a command, saves what it prints in the files out and err, and checks its exit code.
expect_exit() {
  expected_code=$1
  shift
  code=0
  "$@" > out 2> err || code=$?
  if [ "$code" != "$expected_code" ]; then
    echo "$*: expected exit code $expected_code, but got $code: $(cat err)"
    exit 1
  fi
}

expect_text() {
  grep -qF -- "$2" "$1" || { echo "expected '$2' in $1, but got: $(cat "$1")"; exit 1; }
}

echo 'var a[9] for i in 2..9 { a[i] = a[i - 2] }' > model
expect_exit 0 "$PROGRAM" model
expect_text out 'blocked by a'
expect_text out 'distance 2 passes'

echo 'var a[9] a[9] = 1' > model
expect_exit 1 "$PROGRAM" model
expect_text err 'model:1:10: an index'

expect_exit 0 "$PROGRAM" "$(dirname "$0")/../examples/desalination.model"
sed -n 's/^\([0-9]\. .*\) (.*/\1/p' out > verdicts
diff - verdicts <<'END'
1. for v at 47:3: safe with changes
2. for v at 60:3: safe with changes
3. for c at 61:5: safe with changes
4. for v at 71:3: safe with changes
5. for c at 72:5: independent
6. for c at 75:5: independent
7. for hour at 43:1: blocked
8. for c at 50:5: blocked
9. while at 35:3: blocked
END
for finding in 'counter reading' 'sum water_made' 'scratch smoothed' 'obstacle fouling'; do
  expect_text out "$finding:"
done

expect_exit 0 "$PROGRAM" "$(dirname "$0")/../examples/desalination.model" --set vessels=9
grep '^   1  ' out > best
expect_text best ' 2.79x '

expect_exit 2 "$PROGRAM" missing
expect_text err 'no such file or folder'

expect_exit 0 "$PROGRAM" --help
expect_text out usage
