// Maxima, minima and products, and the near misses that stay obstacles.
import server/scenarios { run_command }
import ../interpreter { interpret }
import ../plain_updates { audit_updates }
import ../scouting { expect_report, with_model, with_reports }
import ../updating_models { updating_models_in }

test "a solver's largest residual and smallest step don't block their loops" with scenarios {
  source = """
    var c[40] = 35
    var resid = 1
    var dt = 1
    while resid > 0.5 \{
      resid = 0
      for i in 0..40 \{
        let change = (36 + i / 8 - c[i]) / 2
        c[i] += change
        resid = max(resid, abs(change))
      }
    }
    for i in 0..40 \{ dt = min(10 / floor(c[i]), dt) }
    print resid, dt
    """

  expected = """
    0.3671875 0.25

    This evidence covers only this run of 2,087 steps.
    Other inputs, sizes or branches may have dependencies that it didn't.

    rank  loop   at     work     gain  verdict
       1  for i  6:3   84.5%   3.82x   safe with changes
       2  for i  12:1  13.5%   1.13x   safe with changes
       3  while  4:1   86.1%  (2.82x)  blocked by c, resid

    Gain is how much the whole model could speed up, with that loop on 8 cores.
    It's in parentheses if the loop isn't known to be safe. Work includes inner loops.

    1. for i at 6:3: safe with changes (160 passes in 4 runs)
       maximum resid: passes only raise it; keep a maximum on each core

    2. for i at 12:1: safe with changes (40 passes in 1 run)
       minimum dt: passes only lower it; keep a minimum on each core

    3. while at 4:1: blocked (4 passes in 1 run)
       obstacle c: a pass reads what an earlier pass wrote
         pass 1 adds to c[0] at 8:5
         pass 2 reads c[0] at 7:32
         distance 1 pass, in run 1; the nearest of 120 seen
       obstacle resid: a pass reads what an earlier pass wrote
         pass 1 writes resid at 9:5
         pass 2 reads resid at 4:7
         distance 1 pass, in run 1; the nearest of 4 seen
         it isn't a maximum: the loop also uses it at 4:7
       exit at 4:1: a pass decides when the loop ends; find the end before spreading it
    """

  expect_report(source, "--cores 8", expected)
}

test "updates of one kind may take any form, and be in calls" with scenarios {
  source = """
    var left = 1
    var total
    var hi
    var lo = 99
    var ratio = 3
    fn note(x) \{ hi = max(x, max(hi, 2 * x)) }
    for i in 0..12 \{
      left *= 2
      if i % 3 == 0 \{ left /= 4 }
      ratio = 4 * (ratio / 2)
      total += i
      note(i)
      if hi < i * i \{ hi = i * i }
      if abs(i - 5) < lo \{ lo = abs(i - 5) }
      if i > 99 \{ total += lo }
    }
    print left, total, hi, lo, ratio
    """

  expected = """
    16 66 121 0 12288

    This evidence covers only this run of 455 steps.
    Other inputs, sizes or branches may have dependencies that it didn't.

    rank  loop   at    work    gain  verdict
       1  for i  7:1  96.7%  3.61x   safe with changes

    Gain is how much the whole model could speed up, with that loop on 4 cores.
    It's in parentheses if the loop isn't known to be safe. Work includes inner loops.

    1. for i at 7:1: safe with changes (12 passes in 1 run)
       product left: passes only scale it; keep a product on each core
       sum total: passes only add to it; keep a total on each core
       maximum hi: passes only raise it; keep a maximum on each core
       minimum lo: passes only lower it; keep a minimum on each core
       product ratio: passes only scale it; keep a product on each core
    """

  expect_report(source, "--cores 4", expected)
}

test "each loop is judged separately, and a blocked one lists its minimum" with scenarios {
  source = """
    var row
    var best = 99
    var cap = 99
    var feed[4]
    for v in 0..3 \{
      row = 0
      for c in 0..8 \{ row = max(row, c + v) }
      best = min(best, row)
      feed[v + 1] = feed[v] + row
    }
    for c in 0..8 \{ if c > cap \{ cap = c } }
    print best, cap, feed[3]
    """

  expected = """
    7 99 24

    This evidence covers only this run of 209 steps.
    Other inputs, sizes or branches may have dependencies that it didn't.

    rank  loop   at     work     gain  verdict
       1  for c  7:3   58.9%   1.76x   safe with changes
       2  for c  11:1  15.8%   1.13x   independent
       3  for v  5:1   78.0%  (2.09x)  blocked by feed

    Gain is how much the whole model could speed up, with that loop on 4 cores.
    It's in parentheses if the loop isn't known to be safe. Work includes inner loops.

    1. for c at 7:3: safe with changes (24 passes in 3 runs)
       maximum row: passes only raise it; keep a maximum on each core

    2. for c at 11:1: independent (8 passes in 1 run)

    3. for v at 5:1: blocked (3 passes in 1 run)
       obstacle feed: a pass reads what an earlier pass wrote
         pass 1 (v = 0) writes feed[1] at 9:3
         pass 2 (v = 1) reads feed[1] at 9:17
         distance 1 pass, in run 1; the nearest of 2 seen
       scratch row: passes write it before any read; give each a copy
       minimum best: passes only lower it; keep a minimum on each core
    """

  expect_report(source, "--cores 4", expected)
}

test "a near miss names its first update's kind, and its first other use" with scenarios {
  source = """
    var seen[6]
    var hi
    var band = 3
    var p = 1
    var grow = 1
    var top[2]
    for i in 0..6 \{
      hi = max(hi, i)
      seen[i] = hi
      band = min(band, i + 2)
      band = max(band, i)
      p = 2 / p
      grow = max(grow, 2 * grow)
      top[0] = max(top[0], top[1] + i)
    }
    """

  expected = """
    This evidence covers only this run of 166 steps.
    Other inputs, sizes or branches may have dependencies that it didn't.

    rank  loop   at    work     gain  verdict
       1  for i  7:1  94.6%  (1.89x)  blocked by hi, band, p, grow, top

    Gain is how much the whole model could speed up, with that loop on 2 cores.
    It's in parentheses if the loop isn't known to be safe. Work includes inner loops.

    1. for i at 7:1: blocked (6 passes in 1 run)
       obstacle hi: a pass reads what an earlier pass wrote
         pass 1 (i = 0) writes hi at 8:3
         pass 2 (i = 1) reads hi at 8:12
         distance 1 pass, in run 1; the nearest of 5 seen
         it isn't a maximum: the loop also uses it at 9:13
       obstacle band: a pass reads what an earlier pass wrote
         pass 1 (i = 0) writes band at 11:3
         pass 2 (i = 1) reads band at 10:14
         distance 1 pass, in run 1; the nearest of 5 seen
         it isn't a minimum: the loop also uses it at 11:3
       obstacle p: a pass reads what an earlier pass wrote
         pass 1 (i = 0) writes p at 12:3
         pass 2 (i = 1) reads p at 12:11
         distance 1 pass, in run 1; the nearest of 5 seen
       obstacle grow: a pass reads what an earlier pass wrote
         pass 1 (i = 0) writes grow at 13:3
         pass 2 (i = 1) reads grow at 13:14
         distance 1 pass, in run 1; the nearest of 10 seen
         it isn't a maximum: the loop also uses it at 13:24
       obstacle top: a pass reads what an earlier pass wrote
         pass 1 (i = 0) writes top[0] at 14:3
         pass 2 (i = 1) reads top[0] at 14:16
         distance 1 pass, in run 1; the nearest of 5 seen
    """

  expect_report(source, "--cores 2", expected)
}

test "a use in another run or in a call makes a near miss" with scenarios {
  source = """
    var hi
    var lo = 50
    var shown[4]
    fn sweep(show) \{
      for i in 0..4 \{
        if show \{ shown[i] = hi }
        hi = max(hi, i)
      }
    }
    fn probe(x) \{
      lo = min(lo, x)
      return x + 10
    }
    sweep(0)
    sweep(1)
    for k in 0..4 \{ lo = min(lo, probe(k)) }
    print hi, lo
    """

  expected = """
    3 10

    This evidence covers only this run of 128 steps.
    Other inputs, sizes or branches may have dependencies that it didn't.

    rank  loop   at     work     gain  verdict
       1  for i  5:3   42.2%  (1.25x)  blocked by hi
       2  for k  16:1  41.4%  (1.25x)  blocked by lo

    Gain is how much the whole model could speed up, with that loop on 2 cores.
    It's in parentheses if the loop isn't known to be safe. Work includes inner loops.

    1. for i at 5:3: blocked (8 passes in 2 runs)
       obstacle hi: a pass reads what an earlier pass wrote
         pass 1 (i = 0) writes hi at 7:5
         pass 2 (i = 1) reads hi at 7:14
         distance 1 pass, in run 1; the nearest of 9 seen
         it isn't a maximum: the loop also uses it at 6:26

    2. for k at 16:1: blocked (4 passes in 1 run)
       obstacle lo: a pass reads what an earlier pass wrote
         pass 1 (k = 0) writes lo at 16:17
         pass 2 (k = 1) reads lo at 16:26
         distance 1 pass, in run 1; the nearest of 6 seen
         it isn't a minimum: the loop also uses it at 16:17
    """

  expect_report(source, "--cores 2", expected)
}

test "a near miss comes after an obstacle's other remark" with scenarios {
  with_model(`var s for i in 0..9 { s += i if i == 8 { s *= 2 } }`, () => {
    expect run_command("model").stdout.lines().last_items(2) == [
      "     the loop also reads or sets it at 1:42",
      "     it isn't a product: the loop also uses it at 1:23",
    ]
  })
}

test "a report lists just the maxima, minima, products, companions and near misses that are due" (
  batch: u32,
) with scenarios {
  set_time_limit(120s)
  models = updating_models_in(batch)
  with_reports(models.map(model => model.source), "", (source, entries) => {
    model = models.first_where(one => one.source == source) else panic("a model is missing")
    runs = interpret(source).runs
    for entry in entries {
      audit_updates(model, entry, runs.filter(run => run.at == entry.at))
    }
  })
}

// This compares the values as text, since they may be NaN.
test "advised maxima, minima, products and companions are the same however passes are shared" (
  batch: u32,
  seed: u32,
) with scenarios {
  set_time_limit(120s)
  with_reports(updating_models_in(batch).map(model => model.source), "", (source, entries) => {
    in_order = "{interpret(source).seen}"
    for entry in entries.filter(one => one.is_safe()) {
      expect "{interpret(source, entry).seen}" == in_order
      expect "{interpret(source, entry, :drawn(seed)).seen}" == in_order
    }
  })
}

// The drawn tests above would pass without this, and show nothing.
test "the updating models have safe loops with maxima, minima, products and companions"
    with scenarios {
  var seen = ""
  models = List.filled_by(20, batch => u32(batch)).flat_map(updating_models_in)
  with_reports(models.map(model => model.source), "", (_, entries) => {
    for entry in entries.filter(one => one.is_safe()) {
      for item in entry.items { seen.add("{item.role} {item.name}: {item.words}\n") }
    }
  })

  for name in ["x", "a"] {
    for kind in ["maximum", "minimum", "product"] { expect seen.contains("{kind} {name}:") }
    for tie in ["earliest", "latest"] {
      expect seen.contains("with {name}; on a tie, keep the {tie}")
    }
  }
}
