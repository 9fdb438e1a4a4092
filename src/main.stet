// scout MODEL
//
// Exits with 1 for a mistake in the model, and with 2 for a wrong option or an unreadable file.
import cli
import io
import scan
import ./compiler { NoSuchConstant, Override }
import ./gain { Cores }
import ./machine
import ./report { Report }
import ./syntax { Mistake }
import ./verdict
import ./watcher { Watcher }

// A tick takes at least one step, so stopping here keeps the clock within a stamp's 43 bits.
pub const most_steps = 8_000_000_000_000

type StepLimit = Int where 1 <= it <= most_steps
type Assignment = Text where parse_override(it) is not none, "must be like cells=400"

// Runs a model, and reports which of its loops look safe to spread across cores.
data Options {
  model: cli.File,        // the model's source
  cores: Cores = 8,       // estimate gains for N cores
  set: List<Assignment>,  // give a top-level const another value
  max_steps: StepLimit?,  // stop after about N steps, and report on those
}

Options is cli.Cli { model as "MODEL", set as "--set NAME=NUMBER" }

fn parse_override(assignment: Str) -> Override? {
  (name, some(number)) = assignment.cut('=') else return none
  value = try number.to_float()
  if value.is_finite() { Override { name, value } } else { none }
}

// Editors differ in how they end a line, and some begin a file with a byte-order mark.
fn read_source(path: Path) -> Text {
  io.read_text(path).trim_prefix("\u{feff}").replace("\r\n", "\n").replace("\r", "\n")
}

fn scout(source: Str, options: Options) {
  program = compiler.compile_with(source, options.set.filter_map(given => parse_override(given)))
  var watcher = Watcher(program, options.cores), has_printed = false
  outcome = machine.run(program, edit watcher, options.max_steps else most_steps, line => {
    has_printed = true
    Console.print(line)
  })

  ranking = verdict.rank(program, watcher.evidence())
  report = Report { program, lines: scan.LineIndex(source), outcome, cores: options.cores, ranking }
  if has_printed { Console.print("") }
  Console.print(report.render())
}

fn main() -> u8 {
  options = cli.read<Options>("scout") catch e { return cli.report(e) }
  source = read_source(options.model.path()) catch e { return io.report(2, "scout: {e}") }
  scout(source, options) catch failure {
    return match failure {
      Mistake(mistake) => {
        at = scan.position(source, mistake.at)
        io.print_error("{options.model.text()}:{at.line}:{at.column}: {mistake.message}")
        1
      }
      NoSuchConstant(unknown) =>
        io.report(2, "scout: the model has no top-level const {unknown.name}")
    }
  }

  0
}
