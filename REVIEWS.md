# Reviews

## 2027-01-08, at 9f09265
One bug was found, and it takes extreme numbers. None was found in an ordinary model.

### What was tried
- The 21 given cases, which all match.
- 30,000 random models with nested loops, calls, `break`, `return` and steps by names, against a separate
  interpreter that keeps every access. They agreed on which variables are shared, on the counters and their
  warnings, and on what's read after a loop. Every sum, scratch and citation was true.
- By hand: counters beside maxima and products, NaN, infinities, numbers near 2^53, stopped runs, the largest
  `--cores`, code in labels and comments, a byte-order mark with CR LF, an empty file, a model given twice, a
  link, a pipe, and the report as input.
- Large models: 50,000 loops on one line (8 s), a chain of 50,000 calls, a sum of 500,000 terms, 100,000 open
  parentheses, and 20 million cells (7 s, 0.9 GB). Nothing panicked.

### Bug: a scalar that passes move unequally is listed as a counter, if its other steps are huge

    var t = -100
    var b[6]
    fn step(h) { t += h }
    for i in 0..6 { b[i] = t  step(pow(2, 53))  step(i % 2)  step(-pow(2, 53)) }
    print b[0], b[1], b[2], b[3], b[4], b[5]

- **The right answer** is "blocked by t". The model prints `-100 -100 -99 -99 -98 -98`, so passes move `t` by 0
  and 1 in turn, and none of its additions rounds. Rule 4 in NOTES.md says that a counter's value follows from
  the pass's number, and README.md that passes have to move it equally far.
- **The program** says "safe with changes" and `counter t: it moves equally in every pass`, with no warning.
  With `pow(2, 52)`, the model prints the same and the loop is blocked.

### For the owner to decide
README.md or NOTES.md allows each of the first five.

1. **A real recurrence can be called a counter.** A model that starts at equilibrium, such as
   `var c = 35  var b[9]  for i in 0..9 { let dc = 0.1 * (35 - c)  c += dc  b[i] = c }`, is "safe with changes"
   at 3.63x. From `c = 34` it's blocked. `let d = min(1, 100 - level)  level += d` is also a counter for 50
   passes, and so is a running total of equal cells. Only the report's opening lines warn of this. Should a
   step that each pass works out afresh get a warning of its own?
2. **The advice on a companion can make a working model fail.** After `var a[4] = 1  a[1] = 9  var peak  var after`,
   the loop `for i in 0..4 { if a[i] > peak { peak = a[i]  after = a[i + 1] } }` is "safe with changes". A core
   with its own maximum and just the last pass reads `a[4]`, which is a bad index, as running `3..4` shows.
   README.md says that such a block may run, but not that it may fail.
3. **Some advice changes the rounding, and the report doesn't warn.** With `t` starting at `1 / 3` and stepping
   by 1, the pass's number gives another value in 42 of 100 passes. A sum of 1e16, -1e16 and 1 is 1 in order,
   and 0 if one core has the last two. An earlier ticket chose both.
4. **Where `--max-steps` lands can block a safe loop.**
   `var t var b[100] for i in 0..100 { b[i] = t for j in -2..4 { t += j } }` is safe when it's run whole or
   stopped at 200 steps, and blocked when it's stopped at 190.
5. **Declaring a large array often is slow.** 100,000 calls of a function that has `var w[100000]` take 17 s,
   and 0.01 s with `w` outside it. An earlier ticket accepted this.
6. **Possible counters cost time even when they're never stepped,** which neither file mentions. Two million runs
   of a three-pass loop take 0.2 s. With 200 scalars that are stepped by `dt` and printed in a branch that never
   runs, they take 8 s, and with 1,000 over 45 s. That loop does nothing else, so a real model would lose less.

The open question in NOTES.md still stands.
