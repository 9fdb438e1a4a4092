// The companions of maxima and minima, and their warning. The drawn tests in updates.tests also
// check which companions are listed, and that following the advice keeps their values.
import server/scenarios
import ../companion_audit { audit_companions }
import ../interpreter { interpret }
import ../scouting { expect_report, with_model, with_reports }

test "companions are listed with their ties, even if they were set only once" with scenarios {
  source = """
    var salt[12]
    var peak_at = -1
    var peak
    var least = 99
    var least_at
    var least_x
    for i in 0..12 \{ salt[i] = 40 - i % 4 }
    for i in 0..12 \{
      if salt[i] > peak \{ peak = salt[i]  peak_at = i }
      if least >= salt[i] \{ least_at = i  least = salt[i]  least_x = i / 2 }
    }
    print peak, peak_at, least, least_at, least_x
    """

  expected = """
    40 0 37 11 5.5

    This evidence covers only this run of 215 steps.
    Other inputs, sizes or branches may have dependencies that it didn't.

    rank  loop   at    work    gain  verdict
       1  for i  8:1  69.3%  1.89x   safe with changes
       2  for i  7:1  22.8%  1.20x   independent

    Gain is how much the whole model could speed up, with that loop on 4 cores.
    It's in parentheses if the loop isn't known to be safe. Work includes inner loops.

    1. for i at 8:1: safe with changes (12 passes in 1 run)
       companion peak_at: it goes with peak; on a tie, keep the earliest pass's
       maximum peak: passes only raise it; keep a maximum on each core
       minimum least: passes only lower it; keep a minimum on each core
       companion least_at: it goes with least; on a tie, keep the latest pass's
       companion least_x: it goes with least; on a tie, keep the latest pass's

    2. for i at 7:1: independent (12 passes in 1 run)
    """

  expect_report(source, "--cores 4", expected)
}

test "an array's companions are arrays, and go only where its maximum does" with scenarios {
  source = """
    var worst[3]
    var worst_at[3]
    var open[10] = 1
    for v in 0..3 \{
      for c in 0..10 \{
        let wall = (c * 3 + v) % 7
        if wall > worst[v] \{ worst[v] = wall  worst_at[v] = c }
        open[c] *= 0.5
      }
    }
    print worst[2], worst_at[2], open[9]
    """

  expected = """
    6 6 0.125

    This evidence covers only this run of 347 steps.
    Other inputs, sizes or branches may have dependencies that it didn't.

    rank  loop   at    work    gain  verdict
       1  for c  5:3  94.2%  3.07x   safe with changes
       2  for v  4:1  97.1%  2.82x   safe with changes

    Gain is how much the whole model could speed up, with that loop on 4 cores.
    It's in parentheses if the loop isn't known to be safe. Work includes inner loops.

    1. for c at 5:3: safe with changes (30 passes in 3 runs)
       maximum worst: passes only raise the cells they share; keep a maximum on each core
       companion worst_at: it goes with worst; on a tie, keep the earliest pass's

    2. for v at 4:1: safe with changes (3 passes in 1 run)
       product open: passes only scale the cells they share; keep a product on each core
    """

  expect_report(source, "--cores 4", expected)
}

test "an `if` isn't an update if its companions or its target are shared with other statements"
    with scenarios {
  source = """
    var a
    var records
    var b
    var b_at
    var trail[6]
    var c
    var runner_up
    var d
    var d_at
    var e
    var misses
    for i in 1..6 \{
      if i > a \{ a = i  records += i }
      if i > b \{ b = i  b_at = i }
      trail[i] = b_at
      if i > c \{ runner_up = c  c = i }
      if i > d \{ d = i  d_at = i }
      d = max(d, 7)
      if i > e \{ e = i } else \{ misses += 1 }
    }
    """

  expected = """
    This evidence covers only this run of 183 steps.
    Other inputs, sizes or branches may have dependencies that it didn't.

    rank  loop   at     work     gain  verdict
       1  for i  12:1  92.3%  (1.62x)  blocked by a, b, c, d, e

    Gain is how much the whole model could speed up, with that loop on 2 cores.
    It's in parentheses if the loop isn't known to be safe. Work includes inner loops.

    1. for i at 12:1: blocked (5 passes in 1 run)
       obstacle a: a pass reads what an earlier pass wrote
         pass 1 (i = 1) writes a at 13:14
         pass 2 (i = 2) reads a at 13:10
         distance 1 pass, in run 1; the nearest of 4 seen
       obstacle b: a pass reads what an earlier pass wrote
         pass 1 (i = 1) writes b at 14:14
         pass 2 (i = 2) reads b at 14:10
         distance 1 pass, in run 1; the nearest of 4 seen
       obstacle c: a pass reads what an earlier pass wrote
         pass 1 (i = 1) writes c at 16:29
         pass 2 (i = 2) reads c at 16:10
         distance 1 pass, in run 1; the nearest of 8 seen
         it isn't a maximum: the loop also uses it at 16:26
       obstacle d: a pass reads what an earlier pass wrote
         pass 1 (i = 1) writes d at 18:3
         pass 2 (i = 2) reads d at 17:10
         distance 1 pass, in run 1; the nearest of 8 seen
         it isn't a maximum: the loop also uses it at 17:10
       obstacle e: a pass reads what an earlier pass wrote
         pass 1 (i = 1) writes e at 19:14
         pass 2 (i = 2) reads e at 19:10
         distance 1 pass, in run 1; the nearest of 4 seen
       sum records: passes only add to it; keep a total on each core
       scratch b_at: passes write it before any read; give each a copy
       scratch runner_up: passes write it before any read; give each a copy
    """

  expect_report(source, "--cores 2", expected)
}

test "a block that only runs once the loop is spread leaves nothing behind" with scenarios {
  source = """
    var least = 1 var at = -1
    for i in 0..5 \{ if (i + 1) % 3 <= least \{ least = (i + 1) % 3  at = i == 3 and at } }
    print least, at
    """

  with_reports([source], "", (_, entries) => {
    expect entries[0].is_safe() and entries[0].lists("companion", "at")
    expect interpret(source).printed == ["0 0"] and interpret(source, entries[0]).printed == ["0 0"]
  })
}

test "a companion that reads a cell that the test doesn't is listed with a warning" with scenarios {
  source = """
    var a[4] = 1
    a[1] = 9
    var peak
    var after
    var twice
    var at
    for i in 0..4 \{
      if a[i] > peak \{ peak = a[i]  after = a[i + 1]  twice = 2 * a[i]  at = i }
    }
    print peak, after, twice, at
    """

  expected = """
    9 1 18 1

    This evidence covers only this run of 55 steps.
    Other inputs, sizes or branches may have dependencies that it didn't.

    rank  loop   at    work    gain  verdict
       1  for i  7:1  74.5%  1.90x   safe with changes

    Gain is how much the whole model could speed up, with that loop on 4 cores.
    It's in parentheses if the loop isn't known to be safe. Work includes inner loops.

    1. for i at 7:1: safe with changes (4 passes in 1 run)
       maximum peak: passes only raise it; keep a maximum on each core
       companion after: it goes with peak; on a tie, keep the earliest pass's
         it reads a cell that the test doesn't; check that the index is good in every pass
       companion twice: it goes with peak; on a tie, keep the earliest pass's
       companion at: it goes with peak; on a tie, keep the earliest pass's
    """

  expect_report(source, "--cores 4", expected)
}

test "a companion has no warning if the test has its cell written alike, even behind a guard"
    with scenarios {
  source = """
    var a[5] = 1
    a[2] = 9
    var peak
    var same
    var swapped
    var any
    var guarded
    for i in 0..4 \{
      if a[i + 1] > peak \{ peak = a[ i+1.0 ]  same = a[(i + 1)]  swapped = a[1 + i] }
      if (i < 3 and a[i + 2]) > any \{ any = (i < 3 and a[i + 2])  guarded = a[i + 2] }
    }
    print peak, same, swapped, any, guarded
    """

  expected = """
    9 9 9 1 9

    This evidence covers only this run of 109 steps.
    Other inputs, sizes or branches may have dependencies that it didn't.

    rank  loop   at    work    gain  verdict
       1  for i  8:1  85.3%  1.65x   safe with changes

    Gain is how much the whole model could speed up, with that loop on 2 cores.
    It's in parentheses if the loop isn't known to be safe. Work includes inner loops.

    1. for i at 8:1: safe with changes (4 passes in 1 run)
       maximum peak: passes only raise it; keep a maximum on each core
       companion same: it goes with peak; on a tie, keep the earliest pass's
       companion swapped: it goes with peak; on a tie, keep the earliest pass's
         it reads a cell that the test doesn't; check that the index is good in every pass
       maximum any: passes only raise it; keep a maximum on each core
       companion guarded: it goes with any; on a tie, keep the earliest pass's
    """

  expect_report(source, "--cores 2", expected)
}

test "a companion is warned of exactly when its formulas have a cell that the test lacks" (
  batch: u32,
) with scenarios {
  set_time_limit(120s)
  with_model("", () => {
    for i in 0..5 { _ = audit_companions(5 * Int(batch) + i) }
  })
}

// The drawn test would pass without this, and show nothing.
test "some drawn companions can be set in every pass, and some can't" with scenarios {
  with_model("", () => {
    failures = List.filled_by(40, seed => seed).flat_map(audit_companions)
    for can_fail in [true, false] { expect failures.count(one => one == can_fail) >= 5 }
  })
}
