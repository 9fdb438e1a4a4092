// How a model's line breaks, its line endings and a byte-order mark are read.
import server/scenarios { run_command }
import ../interpreter { interpret }
import ../layouts { lay_out }
import ../random_models { random_model }
import ../scouting { expect_report, with_model }

test "a comment ends at a carriage return, and a byte-order mark takes no column" with scenarios {
  with_model("\u{feff}var x for i in 0..9 \{ # flips\rx = 1 - x\n}", () => {
    stdout = run_command("model").stdout
    expect stdout.contains("blocked by x")
    expect stdout.contains("for i at 1:7:") and stdout.contains("writes x at 2:1")
  })
}

test "a report or a complaint is the same however the model was saved" (seed: u32) with scenarios {
  source =
    `for first in 0..2 {} ` + random_model(seed).replace("\n", " # note\n") + each("", " oops")
  with_model(source, () => {
    expected = run_command("model")
    for mark in ["", "\u{feff}"] {
      for line_end in ["\n", "\r\n", "\r"] {
        scenarios.write_file("model", mark + source.replace("\n", line_end))
        expect run_command("model") == expected
      }
    }
  })
}

test "a `return` that ends its line doesn't run the next one" with scenarios {
  source = """
    var tank = 5
    var b[4]
    fn flush() \{ tank = 0  return 1 }
    fn fill(k) \{
      b[k] = tank
      return  # no flushing for now
      flush()
    }
    fn spare() \{
      return tank +
        1
    }
    for i in 0..4 \{ fill(i) }
    print tank, b[3], spare()
    """

  expected = """
    5 5 6

    This evidence covers only this run of 42 steps.
    Other inputs, sizes or branches may have dependencies that it didn't.

    rank  loop   at     work    gain  verdict
       1  for i  13:1  59.5%  1.40x   independent

    Gain is how much the whole model could speed up, with that loop on 2 cores.
    It's in parentheses if the loop isn't known to be safe. Work includes inner loops.

    1. for i at 13:1: independent (4 passes in 1 run)
    """

  expect_report(source, "--cores 2", expected)
}

test "a line break ends a `return` that it follows, and is a space anywhere else" (seed: u32)
    with scenarios {
  source = random_model(seed) + ` fn stop() { print x return } stop()`
  with_model(lay_out(source, seed), () => {
    printed = interpret(source).printed.join("\n")
    expect run_command("model").stdout.starts_with(printed + "\n\nThis evidence")
  })
}
