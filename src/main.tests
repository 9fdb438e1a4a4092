// These tests run the real main on a simulated machine.
import server/scenarios { CommandResult, run_command }
import ./audit { audit_report }
import ./interpreter { interpret }
import ./layouts { lay_out }
import ./random_models { models_in, random_model }
import ./scouting { expect_report, sweep, with_model, with_reports }
import ./scripted_models { every_pair_of_runs, every_script }

test "the report on README.md's example is as shown there" with scenarios {
  expected = """
    total 150

    This evidence covers only this run of 1,016 steps.
    Other inputs, sizes or branches may have dependencies that it didn't.

    rank  loop      at    work     gain  verdict
       1  for i     4:3  98.6%   3.71x   safe with changes
       2  for step  3:1  99.3%  (1.99x)  blocked by salt

    Gain is how much the whole model could speed up, with that loop on 4 cores.
    It's in parentheses if the loop isn't known to be safe. Work includes inner loops.

    1. for i at 4:3: safe with changes (100 passes in 2 runs)
       sum total: passes only add to it; keep a total on each core

    2. for step at 3:1: blocked (2 passes in 1 run)
       obstacle salt: a pass reads what an earlier pass wrote
         pass 1 (step = 2) writes salt[2, 0] at 5:5
         pass 2 (step = 3) reads salt[2, 0] at 5:21
         distance 1 pass, in run 1; the nearest of 50 seen
       sum total: passes only add to it; keep a total on each core
    """

  expect_report(sweep, "--cores 4", expected)
}

table Wording | body: Str            | line: Str {
  anti        | `a[i] = a[i + 3]`    | "reads a[3] at 2:8\n     pass 4 (i = 3) writes a[3] at 2:1\n     distance 3 passes"
  output      | `a[0] = i`           | "obstacle a: passes write the same cell"
  input       | `a[0] = a[9]`        | "it isn't scratch: a pass uses a value from before the loop at 2:8"
  seen_sum    | `s += i a[i] = s`    | "the loop also reads or sets it at 2:15"
  counter     | `s += 1 a[s] = i`    | "counter s: it moves equally"
  scratch     | `s = i a[i] = s`     | "give each a copy, and keep the last one written"
  early_exit  | `if i > 3 { break }` | "exit at 2:12: a pass decides"
  printing    | `print i`            | "keep their lines in order"
  one_pass    | `break`              | "no evidence (1 pass in 1 run)\n   No run finished two passes."
}

test "each kind of finding is explained" with scenarios {
  wording = each(Wording.all)
  with_model("var s var a[20] for i in 0..9 \{\n{wording.body} } print s", () => {
    expect run_command("model").stdout.contains(wording.line)
  })
}

test "a mistake in the model exits with 1, and a missing file or a bad option with 2"
    with scenarios {
  with_model("var a[2]\nprint a[2]", () => {
    expect run_command("model") == CommandResult {
      exit_code: 1,
      stderr: "model:2:7: an index of `a` is 2, and not a whole number from 0 to 1\n",
    }

    expect run_command("x")
      == CommandResult { exit_code: 2, stderr: "scout: \"x\": no such file or folder\n" }
    expect run_command("model --cores 0").exit_code == 2
    expect run_command("--help").stdout.contains("usage")
  })
}

test "a comment ends at a carriage return, and a byte-order mark takes no column" with scenarios {
  with_model("\u{feff}var x for i in 0..9 \{ # flips\rx = 1 - x\n}", () => {
    stdout = run_command("model").stdout
    expect stdout.contains("blocked by x")
    expect stdout.contains("for i at 1:7:") and stdout.contains("writes x at 2:1")
  })
}

test "another value of a constant can change the verdict" with scenarios {
  with_model(`const lag = 0 var a[9] for i in 2..9 { a[i] = a[i - lag] }`, () => {
    expect run_command("model").stdout.contains("independent")
    expect run_command("model --set lag=2").stdout.contains("blocked by a")
    expect run_command("model --set a=2")
      == CommandResult { exit_code: 2, stderr: "scout: the model has no top-level const a\n" }
    expect run_command("model --set {each("lag", "lag=x", "lag=1e999")}").exit_code == 2
  })
}

const every_construct = """
  const n = 3 var g[n, 2] = 1 var s
  fn f(p) \{ for j in 0..2 \{ if p < j or not s \{ return j } } return -1e0 }
  while s < 9 \{ let v = f(s) s = s + 1 g[s % n, 1] *= min(v, 2)
  if s == 7 \{ break } else \{ print "s", s } }
  """

test "a damaged model gives a report or a complaint" (at: u16, from: u16, cut: u8) with scenarios {
  source = every_construct
  start = Int(at) % source.size
  damaged = source[..start]
    + source[Int(from) % source.size..].first_bytes(2)
    + source[min(start + cut % 4, source.size)..]
  with_model(damaged, () => {
    ran = run_command("model --max-steps 500")
    expect ran.exit_code == if ran.stdout.contains("This evidence") { 0 } else { 1 }
  })
}

test "a report lists just what passes share, and cites what really happened" (batch: u32)
    with scenarios {
  set_time_limit(120s)
  with_reports(models_in(batch), "", (source, entries) => audit_report(source, entries))
}

test "a report is true of every way that four passes can use a scalar" with scenarios {
  set_time_limit(120s)
  with_reports(every_script(4), "", (source, entries) => audit_report(source, entries))
}

test "a report is true of every pair of ways that two runs can use a cell, read afterward or not"
    with scenarios {
  cell = each("x", "a[0]")
  sources = every_pair_of_runs(cell, each("0", cell))
  with_reports(sources, "", (source, entries) => audit_report(source, entries))
}

test "a safe loop that's changed as advised gives the same results backward" (batch: u32)
    with scenarios {
  set_time_limit(120s)
  with_reports(models_in(batch), "", (source, entries) => {
    in_order = interpret(source).seen
    for entry in entries {
      if entry.is_safe() { expect interpret(source, entry).seen == in_order }
    }
  })
}

test "a report or a complaint is the same however the model was saved" (seed: u32) with scenarios {
  source =
    `for first in 0..2 {} ` + random_model(seed).replace("\n", " # note\n") + each("", " oops")
  with_model(source, () => {
    expected = run_command("model")
    for mark in ["", "\u{feff}"] {
      for line_end in ["\n", "\r\n", "\r"] {
        scenarios.write_file("model", mark + source.replace("\n", line_end))
        expect run_command("model") == expected
      }
    }
  })
}

test "a line break ends a `return` that it follows, and is a space anywhere else" (seed: u32)
    with scenarios {
  source = random_model(seed) + ` fn stop() { print x return } stop()`
  with_model(lay_out(source, seed), () => {
    printed = interpret(source).printed.join("\n")
    expect run_command("model").stdout.starts_with(printed + "\n\nThis evidence")
  })
}

test "a `return` that ends its line doesn't run the next one" with scenarios {
  source = """
    var tank = 5
    var b[4]
    fn flush() \{ tank = 0  return 1 }
    fn fill(k) \{
      b[k] = tank
      return  # no flushing for now
      flush()
    }
    fn spare() \{
      return tank +
        1
    }
    for i in 0..4 \{ fill(i) }
    print tank, b[3], spare()
    """

  expected = """
    5 5 6

    This evidence covers only this run of 42 steps.
    Other inputs, sizes or branches may have dependencies that it didn't.

    rank  loop   at     work    gain  verdict
       1  for i  13:1  59.5%  1.40x   independent

    Gain is how much the whole model could speed up, with that loop on 2 cores.
    It's in parentheses if the loop isn't known to be safe. Work includes inner loops.

    1. for i at 13:1: independent (4 passes in 1 run)
    """

  expect_report(source, "--cores 2", expected)
}
