// scout MODEL
//
// Exits with 1 for a mistake in the model, and with 2 for a wrong option or an unreadable file.
import cli
import io
import scan
import ./compiler
import ./gain { Cores }
import ./machine
import ./report { Report }
import ./verdict
import ./watcher { Watcher }

// A tick takes at least one step, so stopping here keeps the clock within a stamp's 43 bits.
const most_steps = 8_000_000_000_000

type StepLimit = Int where 1 <= it <= most_steps

// Runs a model, and reports which of its loops look safe to spread across cores.
data Options {
  model: cli.File,        // the model's source
  cores: Cores = 8,       // estimate gains for N cores
  max_steps: StepLimit?,  // stop after about N steps, and report on those
}

Options is cli.Cli { model as "MODEL" }

fn scout(source: Str, options: Options) {
  program = compiler.compile(source)
  var watcher = Watcher(program, options.cores), has_printed = false
  outcome = machine.run(program, edit watcher, options.max_steps else most_steps, line => {
    has_printed = true
    Console.print(line)
  })

  ranking = verdict.rank(program, watcher.evidence())
  report = Report { program, lines: scan.LineIndex(source), outcome, cores: options.cores, ranking }
  if has_printed { Console.print("") }
  Console.print(report.render())
}

fn main() -> u8 {
  options = cli.read<Options>("scout") catch e { return cli.report(e) }
  source = io.read_text(options.model.path()) catch e { return io.report(2, "scout: {e}") }
  scout(source, options) catch mistake {
    at = scan.position(source, mistake.at)
    io.print_error("{options.model.text()}:{at.line}:{at.column}: {mistake.message}")
    return 1
  }

  0
}
