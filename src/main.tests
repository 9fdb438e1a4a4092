// The command line and the exit codes. What a report says is tested by subject, in subjects/.
import server/scenarios { CommandResult, run_command }
import ./scouting { expect_report, sweep, with_model }

const every_construct = """
  const n = 3 var g[n, 2] = 1 var s
  fn f(p) \{ for j in 0..2 \{ if p < j or not s \{ return j } } return -1e0 }
  while s < 9 \{ let v = f(s) s = s + 1 g[s % n, 1] *= min(v, 2)
  if s == 7 \{ break } else \{ print "s", s } }
  """

const lagging = """
  const lag = 0
  var salt[12] = 35
  for i in 3..12 \{ salt[i] = salt[i - lag] + 1 }
  print salt[11]
  """

test "the report on README.md's example is as shown there" with scenarios {
  expected = """
    total 150

    This evidence covers only this run of 1,016 steps.
    Other inputs, sizes or branches may have dependencies that it didn't.

    rank  loop      at    work     gain  verdict
       1  for i     4:3  98.6%   3.71x   safe with changes
       2  for step  3:1  99.3%  (1.99x)  blocked by salt

    Gain is how much the whole model could speed up, with that loop on 4 cores.
    It's in parentheses if the loop isn't known to be safe. Work includes inner loops.

    1. for i at 4:3: safe with changes (100 passes in 2 runs)
       sum total: passes only add to it; keep a total on each core

    2. for step at 3:1: blocked (2 passes in 1 run)
       obstacle salt: a pass reads what an earlier pass wrote
         pass 1 (step = 2) writes salt[2, 0] at 5:5
         pass 2 (step = 3) reads salt[2, 0] at 5:21
         distance 1 pass, in run 1; the nearest of 50 seen
       sum total: passes only add to it; keep a total on each core
    """

  expect_report(sweep, "--cores 4", expected)
}

test "the report on a model with no loops says so" with scenarios {
  source = """
    const n = 7
    print "left", n % -3, n / 2
    """

  expected = """
    left -2 3.5

    This evidence covers only this run of 2 steps.
    Other inputs, sizes or branches may have dependencies that it didn't.

    The model has no loops.
    """

  expect_report(source, "", expected)
}

test "a mistake in the model exits with 1, and a missing file or a bad option with 2"
    with scenarios {
  with_model("var a[2]\nprint a[2]", () => {
    expect run_command("model") == CommandResult {
      exit_code: 1,
      stderr: "model:2:7: an index of `a` is 2, and not a whole number from 0 to 1\n",
    }

    expect run_command("x")
      == CommandResult { exit_code: 2, stderr: "scout: \"x\": no such file or folder\n" }
    expect run_command("model --cores 0").exit_code == 2
    expect run_command("--help").stdout.contains("usage")
  })
}

test "a model that fails as it runs keeps what it printed, and gets no report" with scenarios {
  source = """
    var a[3]
    print "start"
    for i in 0..4 \{ a[i] = i }
    """

  with_model(source, () => {
    expect run_command("model") == CommandResult {
      exit_code: 1,
      stdout: "start\n",
      stderr: "model:3:17: an index of `a` is 3, and not a whole number from 0 to 2\n",
    }
  })
}

test "`--set` changes a top-level const" with scenarios {
  expected = """
    38

    This evidence covers only this run of 52 steps.
    Other inputs, sizes or branches may have dependencies that it didn't.

    rank  loop   at    work     gain  verdict
       1  for i  3:1  88.5%  (3.25x)  blocked by salt

    Gain is how much the whole model could speed up, with that loop on 8 cores.
    It's in parentheses if the loop isn't known to be safe. Work includes inner loops.

    1. for i at 3:1: blocked (9 passes in 1 run)
       obstacle salt: a pass reads what an earlier pass wrote
         pass 1 (i = 3) writes salt[3] at 3:18
         pass 4 (i = 6) reads salt[3] at 3:28
         distance 3 passes, in run 1; the nearest of 6 seen
    """

  expect_report(lagging, "--set lag=3", expected)
}

test "`--set` refuses a variable" with scenarios {
  with_model(lagging, () => {
    expect run_command("model --set salt=3")
      == CommandResult { exit_code: 2, stderr: "scout: the model has no top-level const salt\n" }
  })
}

test "another value of a constant can change the verdict" with scenarios {
  with_model(`const lag = 0 var a[9] for i in 2..9 { a[i] = a[i - lag] }`, () => {
    expect run_command("model").stdout.contains("independent")
    expect run_command("model --set lag=2").stdout.contains("blocked by a")
    expect run_command("model --set a=2")
      == CommandResult { exit_code: 2, stderr: "scout: the model has no top-level const a\n" }
    expect run_command("model --set {each("lag", "lag=x", "lag=1e999")}").exit_code == 2
  })
}

test "a damaged model gives a report or a complaint" (at: u16, from: u16, cut: u8) with scenarios {
  source = every_construct
  start = Int(at) % source.size
  damaged = source[..start]
    + source[Int(from) % source.size..].first_bytes(2)
    + source[min(start + cut % 4, source.size)..]
  with_model(damaged, () => {
    ran = run_command("model --max-steps 500")
    expect ran.exit_code == if ran.stdout.contains("This evidence") { 0 } else { 1 }
  })
}
