# Reviews

## 2027-01-08, at 9f09265
One bug was found, and it takes extreme numbers. None was found in an ordinary model.

### What was tried
- The 21 given cases, which all match.
- 30,000 random models with nested loops, calls, `break`, `return` and steps by names, against a separate
  interpreter that keeps every access. They agreed on which variables are shared, on the counters and their
  warnings, and on what's read after a loop. Every sum, scratch and citation was true.
- By hand: counters beside maxima and products, NaN, infinities, numbers near 2^53, stopped runs, the largest
  `--cores`, code in labels and comments, a byte-order mark with CR LF, an empty file, a model given twice, a
  link, a pipe, and the report as input.
- Large models: 50,000 loops on one line (8 s), a chain of 50,000 calls, a sum of 500,000 terms, 100,000 open
  parentheses, and 20 million cells (7 s, 0.9 GB). Nothing panicked.

### Bug: a scalar that passes move unequally is listed as a counter, if its other steps are huge

    var t = -100
    var b[6]
    fn step(h) { t += h }
    for i in 0..6 { b[i] = t  step(pow(2, 53))  step(i % 2)  step(-pow(2, 53)) }
    print b[0], b[1], b[2], b[3], b[4], b[5]

- **The right answer** is "blocked by t". The model prints `-100 -100 -99 -99 -98 -98`, so passes move `t` by 0
  and 1 in turn, and none of its additions rounds. Rule 4 in NOTES.md says that a counter's value follows from
  the pass's number, and README.md that passes have to move it equally far.
- **The program** says "safe with changes" and `counter t: it moves equally in every pass`, with no warning.
  With `pow(2, 52)`, the model prints the same and the loop is blocked.

### For the owner to decide
README.md or NOTES.md allows each of the first five.

1. **A real recurrence can be called a counter.** A model that starts at equilibrium, such as
   `var c = 35  var b[9]  for i in 0..9 { let dc = 0.1 * (35 - c)  c += dc  b[i] = c }`, is "safe with changes"
   at 3.63x. From `c = 34` it's blocked. `let d = min(1, 100 - level)  level += d` is also a counter for 50
   passes, and so is a running total of equal cells. Only the report's opening lines warn of this. Should a
   step that each pass works out afresh get a warning of its own?
2. **The advice on a companion can make a working model fail.** After `var a[4] = 1  a[1] = 9  var peak  var after`,
   the loop `for i in 0..4 { if a[i] > peak { peak = a[i]  after = a[i + 1] } }` is "safe with changes". A core
   with its own maximum and just the last pass reads `a[4]`, which is a bad index, as running `3..4` shows.
   README.md says that such a block may run, but not that it may fail.
3. **Some advice changes the rounding, and the report doesn't warn.** With `t` starting at `1 / 3` and stepping
   by 1, the pass's number gives another value in 42 of 100 passes. A sum of 1e16, -1e16 and 1 is 1 in order,
   and 0 if one core has the last two. An earlier ticket chose both.
4. **Where `--max-steps` lands can block a safe loop.**
   `var t var b[100] for i in 0..100 { b[i] = t for j in -2..4 { t += j } }` is safe when it's run whole or
   stopped at 200 steps, and blocked when it's stopped at 190.
5. **Declaring a large array often is slow.** 100,000 calls of a function that has `var w[100000]` take 17 s,
   and 0.01 s with `w` outside it. An earlier ticket accepted this.
6. **Possible counters cost time even when they're never stepped,** which neither file mentions. Two million runs
   of a three-pass loop take 0.2 s. With 200 scalars that are stepped by `dt` and printed in a branch that never
   runs, they take 8 s, and with 1,000 over 45 s. That loop does nothing else, so a real model would lose less.

The open question in NOTES.md still stands.

## 2027-01-08, a second look, at d783053
One small bug was found, in the reason that's given for an obstacle. No wrong verdict or gain was found.
The code hasn't changed since the review above, so its bug and its questions stand.

### What was tried
- About 24,000 random models of maxima, minima, products and companions, against a separate interpreter with its
  own reading of the rules. They had regrouped formulas, cells in two dimensions, calls, `break`, `return`, ties,
  NaN and infinities. The output, those findings and the near misses all agreed. Their 50,000 runs of safe loops
  gave the same results when shared among three cores as advised, apart from a product's rounding.
- Gains in 1,500 models with uneven passes, on 1 to 64 cores, against handing the passes out one by one.
- By hand: the lines that explain an obstacle, `--set` with odd or repeated values, ways to write a number, edges
  of the built-in functions and `%`, text that isn't ASCII, and exit codes 1, 2, 101 and 102.
- The limits: 32 and 33 levels of loops, and 1,048,576 uses of variables and one more. Also 100,000 updates of one
  variable, 50,000 companions, 1,000 maxima in each of 1,000 loops (1.1 GB), and 3 million uneven passes on
  100,000 cores. None took over 4 s or panicked.

### Bug: the report gives the wrong reason why a scalar isn't scratch

    var k = 1
    var b[4]
    for s in 0..2 {
      for i in 0..4 { if s > 0 { k = i }  b[i] = k }
    }
    print k

- **The right answer** under `for i` is `it isn't scratch: a pass uses a value from before the loop at 4:46`.
  NOTES.md says that such a read, in any run, rules out scratch. Its rule 4 lets a scalar be scratch though it's
  read afterward, and with `s in 1..2` this one is.
- **The program** rightly says "blocked by k", but explains it with `it isn't scratch: what the loop writes at 4:30
  is read afterward`. An engineer who removes that read (`print k`) finds the loop still blocked, and only then
  is given the real reason.

### For the owner to decide
1. **A search can rank first, though following the advice leaves nothing to gain.** This `while` is "safe with
   changes" at 7.95x, ahead of `for j` at 7.83x. The advice is to "find the end before spreading it", but finding
   the end is all of its work. NOTES.md allows the verdict. Should such a gain be marked, or rank lower?

       var n
       fn miss(k) { var s  for j in 0..1000 { s += sin(j) * sin(j) }  return s - k }
       while miss(n) > 0 { n += 1 }

2. **A bare `return` takes a call on the next line as its value.** With `return` on one line and `flush()` on the
   next, `flush` runs, without a warning, so long as it returns a value. Line breaks count as spaces, which neither
   README.md nor NOTES.md says.
3. **Interrupting a slow model gives no report, and can lose what it printed.**
   `var t print "start" while t != 1 { t += 0.1 }`, with its output sent to a file and SIGINT after 5 s, left the
   file empty. Only `--max-steps`, chosen beforehand, reports on part of a run.
4. **One Latin-1 byte in a comment,** as in `# 25 °C` from an older editor, gets the whole model refused with
   "it isn't UTF-8 text" and no line number. README.md doesn't say that a model has to be UTF-8.
