// The work, the gain and the rank that a report's table gives each loop.
import server/scenarios { run_command }
import ../main { most_steps }
import ../plain_gain { plain_estimates }
import ../printed_report { between, read_report }
import ../random_models { models_in, random_model }
import ../scouting { with_model, with_reports }

type FewCores = Int where 1 <= it <= 6

// Scouts a model, and checks the rows of its table. They have one space between their columns.
fn expect_rows(lines: [Str], cores: Int, rows: [Str]) {
  with_model(lines.join("\n"), () => {
    printed = between(run_command("model --cores {cores}").stdout, "verdict\n", "\n\n")
    expect printed.lines().map(row => row.words().list().join(" ")).join("\n") == rows.join("\n")
  })
}

test "one of 8 cores has to do two of 9 passes" with scenarios {
  vessels = [
    `var salt[9, 1000]`,
    `for v in 0..9 {`,
    `  for c in 0..1000 { salt[v, c] = 35 + v }`,
    `}`,
  ]

  expect_rows(vessels, 8, [
    "1 for c 3:3 99.9% 7.94x independent",
    "2 for v 2:1 100.0% 4.50x independent",
  ])

  expect_rows(vessels, 9, [
    "1 for v 2:1 100.0% 8.99x independent",
    "2 for c 3:3 99.9% 8.87x independent",
  ])
}

test "passes are handed out in their own order" with scenarios {
  long_last_and_long_first = [
    `var a[3, 200]`,
    `for v in 0..3 {`,
    `  for c in 0..100 + 100 * (v == 2) { a[v, c] = 1 }`,
    `}`,
    `for v in 0..3 {`,
    `  for c in 0..100 + 100 * (v == 0) { a[v, c] = 2 }`,
    `}`,
  ]

  expect_rows(long_last_and_long_first, 2, [
    "1 for v 5:1 49.9% 1.33x independent",
    "2 for c 3:3 49.1% 1.32x independent",
    "3 for c 6:3 49.1% 1.32x independent",
    "4 for v 2:1 49.9% 1.14x independent",
  ])
}

test "a pass goes to the core that's free first, and not to each in turn" with scenarios {
  one_long_pass = [
    `var a[4, 300]`,
    `for v in 0..4 {`,
    `  for c in 0..100 + 200 * (v == 0) { a[v, c] = 1 }`,
    `}`,
  ]

  expect_rows(one_long_pass, 2, [
    "1 for v 2:1 99.8% 1.98x independent",
    "2 for c 3:3 98.4% 1.96x independent",
  ])
}

test "a gain in parentheses keeps each pass whole" with scenarios {
  stages = [
    `var salt[4]`,
    `for hour in 0..5 {`,
    `  for s in 0..3 { salt[s + 1] = salt[s] + hour }`,
    `}`,
  ]

  expect_rows(stages, 2, [
    "1 for hour 2:1 96.0% (1.64x) blocked by salt",
    "2 for s 3:3 80.0% (1.43x) blocked by salt",
  ])
}

test "a report's gains and ranks are those of whole passes, handed out in order" (
  batch: u32,
  cores: FewCores,
  stop: u8?,
) with scenarios {
  set_time_limit(120s)
  max_steps = if stop is some(steps) { Int(steps) + 1 } else { most_steps }
  with_reports(models_in(batch), "--cores {cores} --max-steps {max_steps}", (source, entries) => {
    estimates = plain_estimates(source, cores, max_steps) catch _ { panic("a random model failed") }
    for entry in entries {
      estimate = estimates[entry.at]
      gain = "{estimate.gain.to_fixed(2)}x"
      expect entry.gain == if entry.is_safe() { gain } else { "({gain})" }
      expect entry.work == "{estimate.share.to_fixed(1)}%"
      expect 1.0 <= estimate.gain <= F64(cores)
    }

    expect entries
      == entries.sorted_by(entry => (not entry.is_safe(), -estimates[entry.at].gain, entry.at))
  })
}

test "no gain falls with more cores, and one core gains nothing" (seed: u32, stop: u8?)
    with scenarios {
  source = random_model(seed)
  max_steps = if stop is some(steps) { Int(steps) + 1 } else { most_steps }
  with_model(source, () => {
    var with_fewer = Map<Size, F64>()
    for cores in [1, 2, 3, 4, 5, 6, 7, 1000, Int.max_value()] {
      stdout = run_command("model --cores {cores} --max-steps {max_steps}").stdout
      for entry in read_report(source, stdout) {
        gain = entry.gain.trim_chars(ascii_set("(x)")).to_float() else panic("expected a number")
        expect if cores == 1 { gain == 1.0 } else { with_fewer[entry.at] <= gain <= F64(cores) }
        with_fewer[entry.at] = gain
      }
    }
  })
}
