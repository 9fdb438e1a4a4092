// The advice on scratch, and the reasons that are given for a variable not being scratch.
import server/scenarios { run_command }
import ../scouting { expect_report, with_model }

test "an array's cells can be scratch beside a sum, but not if they're read afterward"
    with scenarios {
  source = """
    var t
    var c[9]
    var w[2]
    for i in 1..9 \{ c[0] = 35  c[i] = c[0] * i }
    for j in 0..8 \{ t = c[j]  w[0] = t  w[1] += w[0] }
    print t, w[1]
    """

  expected = """
    245 1015

    This evidence covers only this run of 109 steps.
    Other inputs, sizes or branches may have dependencies that it didn't.

    rank  loop   at    work     gain  verdict
       1  for j  5:1  52.3%   1.63x   safe with changes
       2  for i  4:1  37.6%  (1.38x)  blocked by c

    Gain is how much the whole model could speed up, with that loop on 4 cores.
    It's in parentheses if the loop isn't known to be safe. Work includes inner loops.

    1. for j at 5:1: safe with changes (8 passes in 1 run)
       scratch t: passes write it before any read; give each a copy, and keep the last one written
       sum w: passes only add to some of its cells; keep a total on each core
       scratch w: passes write the other cells they use before any read; give each a copy

    2. for i at 4:1: blocked (8 passes in 1 run)
       obstacle c: passes write the same cell, so their order decides its value
         pass 1 (i = 1) writes c[0] at 4:17
         pass 2 (i = 2) writes c[0] at 4:17
         distance 1 pass, in run 1; the nearest of 7 seen
         it isn't scratch: what the loop writes at 4:17 is read afterward
    """

  expect_report(source, "--cores 4", expected)
}

test "an array's totals are left out of the advice to copy it" with scenarios {
  with_model(`var c[2] for i in 0..9 { c[0] = i c[1] += c[0] } print c[1]`, () => {
    stdout = run_command("model").stdout
    expect stdout.contains("sum c: passes only add to some of its cells;")
    expect stdout.contains("scratch c: passes write the other cells they use before any read;")
  })
}

test "scratch's last value is kept even if it comes from a run that wrote it just once"
    with scenarios {
  with_model(`var t fn f(n) { for i in 0..9 { if i < n { t = i } } } f(9) f(1) print t`, () => {
    expect run_command("model").stdout.contains("and keep the last one written")
  })
}

test "an array whose results a copy would lose is an obstacle" with scenarios {
  with_model(`var c[9] for i in 1..9 { c[0] = 35 c[i] = c[0] * i } print c[5]`, () => {
    stdout = run_command("model").stdout
    expect stdout.contains("blocked by c") and stdout.contains("(i = 2) writes c[0] at 1:26")
    expect stdout.contains("it isn't scratch: what the loop writes at 1:36 is read afterward")
  })
}

test "a later read is why an array isn't scratch, even if it also brings a value in"
    with scenarios {
  with_model(`var c[9] for i in 1..9 { c[0] = c[1] } print c[0]`, () => {
    expect run_command("model").stdout.contains("what the loop writes at 1:26 is read afterward")
  })
}

test "a later read is never the reason that a scalar isn't scratch" with scenarios {
  source = """
    var k = 1
    var b[4]
    for s in 0..2 \{
      for i in 0..4 \{ if s > 0 \{ k = i }  b[i] = k }
    }
    print k
    """

  expected = """
    3

    This evidence covers only this run of 64 steps.
    Other inputs, sizes or branches may have dependencies that it didn't.

    rank  loop   at    work     gain  verdict
       1  for i  4:3  78.1%  (2.46x)  blocked by k
       2  for s  3:1  89.1%  (1.64x)  blocked by k, b

    Gain is how much the whole model could speed up, with that loop on 8 cores.
    It's in parentheses if the loop isn't known to be safe. Work includes inner loops.

    1. for i at 4:3: blocked (8 passes in 2 runs)
       obstacle k: passes write the same cell, so their order decides its value
         pass 1 (i = 0) writes k at 4:30
         pass 2 (i = 1) writes k at 4:30
         distance 1 pass, in run 2; the nearest of 3 seen
         it isn't scratch: a pass uses a value from before the loop at 4:46

    2. for s at 3:1: blocked (2 passes in 1 run)
       obstacle k: a pass overwrites what an earlier pass read
         pass 1 (s = 0) reads k at 4:46
         pass 2 (s = 1) writes k at 4:30
         distance 1 pass, in run 1; the nearest of 1 seen
       obstacle b: passes write the same cell, so their order decides its value
         pass 1 (s = 0) writes b[0] at 4:39
         pass 2 (s = 1) writes b[0] at 4:39
         distance 1 pass, in run 1; the nearest of 4 seen
    """

  expect_report(source, "--cores 8", expected)
}
