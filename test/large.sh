#!/bin/sh
# Tries the built program, $PROGRAM, on a long run and at the machine's limits.
set -eu

expect_text() {
  grep -qF -- "$2" "$1" || { echo "expected '$2' in $1, but got: $(head -40 "$1")"; exit 1; }
}

# One dependency spans a million passes of uneven length.
cat > model <<'END'
var a[1e6]
for i in 0..1e6 {
  for j in 0..i % 7 + 1 { a[i] += j }
  if i == 999999 { a[i] = a[3] }
}
END
"$PROGRAM" model > out
expect_text out 'pass 4 (i = 3) adds to a[3] at 3:27'
expect_text out 'distance 999,996 passes, in run 1; the nearest of 1 seen'
expect_text out 'for j at 3:3: safe with changes'

# A huge number of cores doesn't slow down millions of short passes that follow many long ones.
echo 'for i in 0..3e6 { if i < 5000 { for j in 0..i {} } else if i % 2 { let x = i + 1 } }' > model
"$PROGRAM" model --cores 9223372036854775807 > out
expect_text out ' 6089.54x '  # The longest pass decides.

# The deepest level is charged like any other.
{
  echo 'var a[3]'
  seq 31 | sed 's/.*/for i& in 0..1 {/'
  echo 'for last in 0..2 { a[last] = a[last] * a[last + 1] }'
  seq 31 | sed 's/.*/}/'
} > model
"$PROGRAM" model > out
expect_text out 'for last at 33:1: blocked'
[ "$(grep -c obstacle out)" = 1 ]

# One other use is found among as many updates as a model can have.
{
  echo 'var x for i in 0..3 {'
  seq 1048575 | sed 's/.*/x *= 1/'
  echo 'let y = x }'
} > model
"$PROGRAM" model > out
expect_text out "it isn't a product: the loop also uses it at 1048577:9"

# A great many companions are all listed.
{
  seq 300000 | sed 's/.*/var at&/'
  echo 'var peak for i in 0..3 { if i > peak { peak = i'
  seq 300000 | sed 's/.*/at& = i/'
  echo '} }'
} > model
"$PROGRAM" model > out
[ "$(grep -c 'it goes with peak' out)" = 300000 ]

# One other cell is found among as many as a test and its companions can have.
{
  echo 'var a[260001] = 1 var peak var same var other for i in 0..3 { if i'
  seq 260000 | sed 's/.*/+ a[&]/'
  for opening in '> peak { peak = i' 'same = i' 'other = i'; do
    echo "$opening"
    seq 260000 | sed 's/.*/+ a[&]/'
  done
  echo '+ a[0] } }'
} > model
"$PROGRAM" model > out
[ "$(grep -c 'it goes with peak' out)" = 2 ]
[ "$(grep -c 'it reads a cell' out)" = 1 ]

# As many counters as a model can step by a name are listed, though not where the name changes.
{
  seq 524288 | sed 's/.*/var t&/'
  echo 'fn advance(dt) {'
  seq 524288 | sed 's/.*/t& += dt  let seen& = t&/'
  echo '} for i in 0..2 { advance(3) } for i in 0..2 { advance(i) }'
} > model
"$PROGRAM" model > out
[ "$(grep -c '^   counter' out)" = 524288 ]
[ "$(grep -c 'its step is set' out)" = 524288 ]
[ "$(grep -c '^   obstacle' out)" = 524288 ]

# The last site that a stamp can name is cited, and one more is refused.
{
  echo 'var x'
  seq 1048574 | sed 's/.*/x = 1/'
  echo 'for i in 0..2 { let y = x  x *= 2 }'
} > model
"$PROGRAM" model > out
expect_text out 'pass 1 (i = 0) writes x at 1048576:28'

echo 'x = 1' >> model
code=0
"$PROGRAM" model 2> err || code=$?
[ "$code" = 1 ]
expect_text err 'one more than the 1,048,576 uses'
