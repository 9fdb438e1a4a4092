// Runs the real main on a simulated machine, where the file `model` holds the source.
import server/scenarios { CommandResult, run_command }
import ./main
import ./printed_report { Entry, read_report }

// The example in README.md.
pub const sweep = """
  var salt[4, 50]
  var total
  for step in 2..4 \{
    for i in 0..50 \{
      salt[step, i] = salt[step - 1, i] + 1
      total += salt[step, i]
    }
  }
  print "total", total
  """

pub fn with_model(source: Str, scene: fn()) {
  scenarios.run(main.main, autostart: false, files: [("model", source)], scene)
}

// Checks all that a successful command prints.
pub fn expect_report(source: Str, options: Str, expected: Str) {
  with_model(source, () => {
    expect run_command("model {options}") == CommandResult { stdout: expected + "\n" }
  })
}

// Scouts each model, and passes on its source and its printed report.
pub fn with_reports(sources: [Text], options: Str, check: fn(Str, [Entry])) {
  with_model("", () => {
    for source in sources { check(source, report_on(source, options)) }
  })
}

// Replaces the model in a scene that has begun, and scouts it.
pub fn report_on(source: Str, options: Str = "") -> List<Entry> {
  scenarios.write_file("model", source)
  read_report(source, run_command("model {options}").stdout)
}
