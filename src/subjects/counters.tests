// Which scalars a report lists as counters. Their warnings are in counter_warnings.tests.
import server/scenarios
import ../huge_steps { huge_step_model }
import ../scouting { expect_report, with_model, with_reports }
import ../stepping_audit { audit_named_steps }

test "a time step in a variable reads just as a constant does" with scenarios {
  source = """
    var dt = 0.25
    var time
    var feed[12]
    for i in 0..12 \{
      time += dt
      feed[i] = 35 + sin(time)
    }
    print time
    """

  expected = """
    3

    This evidence covers only this run of 93 steps.
    Other inputs, sizes or branches may have dependencies that it didn't.

    rank  loop   at    work    gain  verdict
       1  for i  4:1  91.4%  3.10x   safe with changes

    Gain is how much the whole model could speed up, with that loop on 4 cores.
    It's in parentheses if the loop isn't known to be safe. Work includes inner loops.

    1. for i at 4:1: safe with changes (12 passes in 1 run)
       counter time: it moves equally in every pass; work it out from the pass's number
         its step isn't whole, so that can round differently; check any test or index that uses it
    """

  expect_report(source, "--cores 4", expected)
}

test "a var or a let is a step in every form" with scenarios {
  source = """
    var stride = 3
    let gap = 2 * stride
    var k
    var back = 24
    var far
    var left = 100
    var packed[24]
    for i in 0..8 \{
      packed[k] = back + far + left
      k = k + stride
      back -= stride
      far = gap + far
      left = left - gap
    }
    print k, back, far, left
    """

  expected = """
    24 0 48 52

    This evidence covers only this run of 145 steps.
    Other inputs, sizes or branches may have dependencies that it didn't.

    rank  loop   at    work    gain  verdict
       1  for i  8:1  89.0%  2.96x   safe with changes

    Gain is how much the whole model could speed up, with that loop on 4 cores.
    It's in parentheses if the loop isn't known to be safe. Work includes inner loops.

    1. for i at 8:1: safe with changes (8 passes in 1 run)
       counter k: it moves equally in every pass; work it out from the pass's number
       counter back: it moves equally in every pass; work it out from the pass's number
       counter far: it moves equally in every pass; work it out from the pass's number
       counter left: it moves equally in every pass; work it out from the pass's number
    """

  expect_report(source, "--cores 4", expected)
}

test "a parameter is a step, in its function's loop or in its caller's" with scenarios {
  source = """
    var salt[6]
    var load[4]
    var clock
    var hour = 60
    fn march(dx) \{
      var x
      for c in 0..6 \{
        x += dx
        salt[c] = 35 + x
      }
    }
    fn advance(minutes) \{ clock += minutes }
    march(0.5)
    march(0.25)
    for i in 0..4 \{
      advance(hour)
      load[i] = clock
    }
    print salt[5], clock
    """

  expected = """
    36.5 240

    This evidence covers only this run of 119 steps.
    Other inputs, sizes or branches may have dependencies that it didn't.

    rank  loop   at     work    gain  verdict
       1  for c  7:3   52.1%  1.34x   safe with changes
       2  for i  15:1  27.7%  1.16x   safe with changes

    Gain is how much the whole model could speed up, with that loop on 2 cores.
    It's in parentheses if the loop isn't known to be safe. Work includes inner loops.

    1. for c at 7:3: safe with changes (12 passes in 2 runs)
       counter x: it moves equally in every pass; work it out from the pass's number
         its step isn't whole, so that can round differently; check any test or index that uses it

    2. for i at 15:1: safe with changes (4 passes in 1 run)
       counter clock: it moves equally in every pass; work it out from the pass's number
         its step is set during the loop; check that it would move equally with other data
    """

  expect_report(source, "--cores 2", expected)
}

test "an outer loop's index is a step, and a name can step an outer loop's counter" with scenarios {
  source = """
    var picked[4, 16]
    var k
    var width = 0.5
    var x
    var place[3, 4]
    for s in 1..4 \{
      k = 0
      for i in 0..5 \{ picked[s, k] = 1  k += s }
    }
    for v in 0..3 \{
      for c in 0..4 \{ x += width  place[v, c] = x }
    }
    print x
    """

  expected = """
    6

    This evidence covers only this run of 188 steps.
    Other inputs, sizes or branches may have dependencies that it didn't.

    rank  loop   at     work    gain  verdict
       1  for c  11:3  39.9%  1.24x   safe with changes
       2  for i  8:3   41.5%  1.21x   safe with changes
       3  for s  6:1   48.4%  1.20x   safe with changes
       4  for v  10:1  45.2%  1.18x   safe with changes

    Gain is how much the whole model could speed up, with that loop on 2 cores.
    It's in parentheses if the loop isn't known to be safe. Work includes inner loops.

    1. for c at 11:3: safe with changes (12 passes in 3 runs)
       counter x: it moves equally in every pass; work it out from the pass's number
         its step isn't whole, so that can round differently; check any test or index that uses it

    2. for i at 8:3: safe with changes (15 passes in 3 runs)
       counter k: it moves equally in every pass; work it out from the pass's number

    3. for s at 6:1: safe with changes (3 passes in 1 run)
       scratch k: passes write it before any read; give each a copy

    4. for v at 10:1: safe with changes (3 passes in 1 run)
       counter x: it moves equally in every pass; work it out from the pass's number
         its step isn't whole, so that can round differently; check any test or index that uses it
    """

  expect_report(source, "--cores 2", expected)
}

test "a counter that steps by a name is listed in a `while` loop and in a blocked one"
    with scenarios {
  source = """
    var dt = 0.5
    var t
    var level = 8
    var age
    var seen[4]
    while t < 2 \{
      seen[2 * t] = t
      t += dt
    }
    for i in 0..6 \{
      age += dt
      level = level / 2 + age
    }
    print t, age
    """

  expected = """
    2 3

    This evidence covers only this run of 105 steps.
    Other inputs, sizes or branches may have dependencies that it didn't.

    rank  loop   at     work     gain  verdict
       1  while  6:1   41.9%   1.48x   safe with changes
       2  for i  10:1  46.7%  (1.64x)  blocked by level

    Gain is how much the whole model could speed up, with that loop on 8 cores.
    It's in parentheses if the loop isn't known to be safe. Work includes inner loops.

    1. while at 6:1: safe with changes (4 passes in 1 run)
       counter t: it moves equally in every pass; work it out from the pass's number
         its step isn't whole, so that can round differently; check any test or index that uses it
       exit at 6:1: a pass decides when the loop ends; find the end before spreading it

    2. for i at 10:1: blocked (6 passes in 1 run)
       obstacle level: a pass reads what an earlier pass wrote
         pass 1 (i = 0) writes level at 12:3
         pass 2 (i = 1) reads level at 12:11
         distance 1 pass, in run 1; the nearest of 5 seen
       counter age: it moves equally in every pass; work it out from the pass's number
         its step isn't whole, so that can round differently; check any test or index that uses it
    """

  expect_report(source, "--cores 8", expected)
}

test "a formula, a cell, a mix and uneven steps still block, and a sum stays a sum" with scenarios {
  source = """
    var dt = 2
    var dx = 3
    var steps[1] = 2
    var formula
    var cell
    var names
    var signs
    var mixed
    var some
    var total
    var seen[4]
    for i in 0..4 \{
      formula += 2 * dt
      cell += steps[0]
      names += dt  names += dx
      signs += dt  signs -= dt
      mixed += dt  mixed += 2
      if i != 1 \{ some += dt }
      total += dt
      seen[i] = formula + cell + names + signs + mixed + some
    }
    """

  expected = """
    This evidence covers only this run of 160 steps.
    Other inputs, sizes or branches may have dependencies that it didn't.

    rank  loop   at     work     gain  verdict
       1  for i  12:1  91.3%  (1.82x)  blocked by formula, cell, names, signs, mixed, some

    Gain is how much the whole model could speed up, with that loop on 2 cores.
    It's in parentheses if the loop isn't known to be safe. Work includes inner loops.

    1. for i at 12:1: blocked (4 passes in 1 run)
       obstacle formula: passes add to it in turn, and it's more than a sum
         pass 1 (i = 0) adds to formula at 13:3
         pass 2 (i = 1) adds to formula at 13:3
         distance 1 pass, in run 1; the nearest of 3 seen
         the loop also reads or sets it at 20:13
       obstacle cell: passes add to it in turn, and it's more than a sum
         pass 1 (i = 0) adds to cell at 14:3
         pass 2 (i = 1) adds to cell at 14:3
         distance 1 pass, in run 1; the nearest of 3 seen
         the loop also reads or sets it at 20:23
       obstacle names: passes add to it in turn, and it's more than a sum
         pass 1 (i = 0) adds to names at 15:16
         pass 2 (i = 1) adds to names at 15:3
         distance 1 pass, in run 1; the nearest of 3 seen
         the loop also reads or sets it at 20:30
       obstacle signs: passes add to it in turn, and it's more than a sum
         pass 1 (i = 0) adds to signs at 16:16
         pass 2 (i = 1) adds to signs at 16:3
         distance 1 pass, in run 1; the nearest of 3 seen
         the loop also reads or sets it at 20:38
       obstacle mixed: passes add to it in turn, and it's more than a sum
         pass 1 (i = 0) adds to mixed at 17:16
         pass 2 (i = 1) adds to mixed at 17:3
         distance 1 pass, in run 1; the nearest of 3 seen
         the loop also reads or sets it at 20:46
       obstacle some: a pass reads what an earlier pass wrote
         pass 1 (i = 0) adds to some at 18:15
         pass 2 (i = 1) reads some at 20:54
         distance 1 pass, in run 1; the nearest of 1 seen
       sum total: passes only add to it; keep a total on each core
    """

  expect_report(source, "--cores 2", expected)
}

test "a name turns just the obstacles that move equally into counters, and the advice holds" (
  batch: u32,
) with scenarios {
  set_time_limit(120s)
  with_model("", () => {
    for i in 0..10 { _ = audit_named_steps(10 * Int(batch) + i) }
  })
}

// The drawn test would pass without this, and show nothing.
test "the stepping models have names that make a counter, and names that don't" with scenarios {
  set_time_limit(120s)
  with_model("", () => {
    seen = List.filled_by(200, seed => seed).flat_map(audit_named_steps)
    for outcome in ["counter, safe with changes", "counter, blocked", "obstacle, blocked"] {
      expect seen.count(one => one == outcome) >= 3
    }

    for step in ["set step", "fixed step"] { expect seen.count(one => one == step) >= 3 }
  })
}

test "huge steps don't hide an uneven one, but equal steps of any size make a counter"
    with scenarios {
  source = """
    var t = -100
    var b[6]
    fn step(h) \{ t += h }
    for i in 0..6 \{ b[i] = t  step(pow(2, 53))  step(i % 2)  step(-pow(2, 53)) }
    print b[0], b[1], b[2], b[3], b[4], b[5]
    var mole = 6e23
    var ions
    for k in 0..4 \{ ions += mole  b[k] = ions }
    """

  expected = """
    -100 -100 -99 -99 -98 -98

    This evidence covers only this run of 135 steps.
    Other inputs, sizes or branches may have dependencies that it didn't.

    rank  loop   at    work     gain  verdict
       1  for k  8:1  15.6%   1.08x   safe with changes
       2  for i  4:1  71.9%  (1.55x)  blocked by t

    Gain is how much the whole model could speed up, with that loop on 2 cores.
    It's in parentheses if the loop isn't known to be safe. Work includes inner loops.

    1. for k at 8:1: safe with changes (4 passes in 1 run)
       counter ions: it moves equally in every pass; work it out from the pass's number

    2. for i at 4:1: blocked (6 passes in 1 run)
       obstacle t: a pass reads what an earlier pass wrote
         pass 1 (i = 0) adds to t at 3:14
         pass 2 (i = 1) reads t at 4:24
         distance 1 pass, in run 1; the nearest of 5 seen
    """

  expect_report(source, "--cores 2", expected)
}

test "a counter's whole steps have exactly the same total in each finished pass" (batch: u32)
    with scenarios {
  set_time_limit(120s)
  models = List.filled_by(20, i => huge_step_model(20 * Int(batch) + i))
  with_reports(models.map(model => model.source), "", (source, entries) => {
    model = models.first_where(one => one.source == source) else panic("a model is missing")
    for index, runs in model.runs {
      entry = entries.first_where(one => one.index == index) else panic("a loop is missing")
      if entry.lists("counter", "t") {
        for run in runs {
          expect Set.of(run.finished().map(steps => steps.sum())).size <= 1
        }
      }

      role = if runs.all(run => run.makes_counter()) { "counter" } else { "obstacle" }
      expect entry.lists(role, "t")
    }
  })
}

// The drawn test would pass without this, and show nothing.
test "runs with and without huge totals make counters, and obstacles too" {
  runs = List.filled_by(200, huge_step_model).flat_map(model => model.runs["i"])
  outcome = (each(true, false), each(true, false))
  expect runs.count(run => (run.gets_huge(), run.makes_counter()) == outcome) >= 10
}
