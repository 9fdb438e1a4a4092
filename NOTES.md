# Notes

## Rules that must always hold
1. A loop is never called safe if one pass reads another's result, apart from the sums, counters,
   maxima, minima and products that the report lists for it.
2. Every obstacle cites two accesses that really happened, to one cell, and their true distance in
   passes.
3. A dependency is charged to the one loop in which its accesses fall in different passes of the
   same run, and never to a loop inside or around that one.
4. What's listed as a sum, a counter or scratch really is one: no pass looks at a sum, a counter's
   value follows from the pass's number, and a pass writes scratch before it reads it. No value that
   a loop leaves in scratch is read afterward, unless it's a scalar and the report says to keep it.
   If the model was stopped before that could be seen, the report says so.
5. Loops are ranked by gain. Every gain is one that the cores could really give, with each pass whole
   on one core. No gain falls with more cores, and on one core every gain is 1.00x.
6. Every report says that its evidence covers only this run, and a loop that never made two passes
   is never called safe.
7. A counter whose step isn't whole is never listed without the warning about rounding.
8. However a safe loop's passes are shared among cores, following the advice gives the same maxima,
   minima and companions, ties included, and the same products apart from rounding and overflow.
   That's for blocks whose indexes are good in every pass.
9. A counter whose step is set during the loop is never listed without the warning that says so.
10. If a listed counter's steps are all whole, they have exactly the same total in every finished pass
    of a run.

## Other rules
These are the ones that neither SPEC.md nor README.md gives.

### The language
- A line ends with LF, CR LF or CR. Columns count characters, and not a byte-order mark.
- `%` takes the sign of its divisor. Dividing by 0 gives an infinity or NaN, and isn't a mistake.
- A formula rounds as it's written, even in a sum.
- Any formula of numbers can be a constant, and a `let` whose formula is constant is one.
- A variable that's declared in a loop or a function is new each time, so passes don't share it.
- `s += f()` and its like read `s` after the call, so no call keeps `a[f(i)] += 1` from being a sum, or
  `m *= f()` from being an update.
- Statements after a `return` count like any others that didn't run. They're checked for mistakes, and a loop
  can still assign or print by them.

### Loops, obstacles and gains
- A loop in a function has one verdict for all its callers, and one blocked run blocks it.
- A `while` loop's test belongs to the pass that it begins, but a `for` loop's own bounds are outside that loop.
  So only the test can set a counter's step during the loop, and an obstacle may cite the closing test as one
  pass more than the loop made.
- A variable has at most one obstacle in a loop. Reading another pass's result comes first, then a
  total that's also read or set, an overwritten read, and two writes. `a[i] = a[i - 8] + a[i + 1]` is
  cited at distance 8, and its overwritten read at distance 1 isn't mentioned.
- Gain counts every machine step alike, even one that declares a huge array, and takes cores to cost nothing to
  start. The gains of loops that nest don't add up.

### Sums and scratch
- An addition in two statements, as in `let t = s + x  s = t`, isn't a sum.
- A scalar isn't a sum if any run of the loop reads or sets it. An array's totals may be other cells in each
  run. But it isn't a sum if a pass looks at a subtotal of its own in it, so `q[i] += x  q[n] += q[i]` is
  blocked, though only `q[n]` is shared.
- A variable isn't scratch if any run of the loop reads its value from before that run, in any cell. That's the
  only reason that's given for a scalar. For an array, a read after the loop is given first, and cells that are
  sums count for neither reason.

### Counters
- `t += (dt)` and `t = t + dt + dt` step by a name. `t += -dt`, `t = dt + dt + t` and `t += t` don't.
  Two functions' parameters are different names, and so are `dt` and `let d = dt`.
- A scalar that only some passes step, or whose step is neither a constant nor a single name, is a sum if no pass
  reads it, and an obstacle if one does.
- How often passes step a counter may differ from one run to the next. A name's value may differ even within a
  pass, so long as the steps of each pass of a run add up to exactly the same distance, which isn't NaN. So
  `for j in 0..3 { t += j }` can make `t` a counter of the loop around it.
- The pass that leaves a loop may step a counter less often than the others do, but never more often. If it makes
  fewer steps by a name, their total has to be between 0 and the others'. The limit of 2^53 on unequal steps
  covers that pass too, even in a run that finishes no pass.
- Only a counter's step decides whether it's warned of rounding, and not how often a pass steps it or the loop's
  verdict. `t = t + 0.5 + 0.5` steps twice by 0.5. An infinite step isn't whole.

### Updates and companions
- An `if` with an empty `else` isn't an update, and nor is an `else if`. One inside an `else { }` can be.
- An update by an `if` has run once its test has, even if its block never did.
- `m = x % 3 * m` is a product. `m = m * x % 3` and `m = -m * x` aren't, and nor is anything that has `m`
  as a factor of a divisor, such as `m = x / (y / m)` or `m /= m`.
- If an update has `m` twice, as `m = max(m, m)` and `m /= m + 1` do, the second is the other use.
- For a maximum or a minimum, 0 and -0 are the same value.
- A block may set a companion twice. `at = at + 1` reads it, which is another use. Declaring it isn't one.
- An `if` whose companion has another use isn't an update, so it doesn't count as the "other update" that
  spoils a second `if`. Two that are otherwise sound, and both have companions, spoil each other.
- For a companion's warning, cells count on both sides of the test, and inside indexes. Spaces and the spelling
  of a number don't keep cells from being written alike, but `a[i + 1]` and `a[1 + i]` aren't alike.
