// The slow and obvious way to estimate gains, from a list of how long every pass took.
import ./code { Address, LoopId, SiteId }
import ./compiler
import ./machine { Observer }

type Run { id: LoopId, pass_steps: List<Int> = [], pass_start: Int }
type Stopwatch { open: List<Run> = [], ended: List<Run> = [] }

Stopwatch is Observer {
  fn enter_loop(edit self, id: LoopId, _first_index: Int?, steps: Int) {
    @open.push(Run { id, pass_start: steps })
  }

  fn next_pass(edit self, steps: Int) { @end_pass(steps) }

  fn leave_loop(edit self, _is_early: Bool, steps: Int) {
    @end_pass(steps)
    @ended.push(@open.remove(@open.size - 1))
  }

  fn declare(edit self, _base: Address, _size: u32) {}
  fn load(edit self, _address: Address, _site: SiteId) {}
  fn store(edit self, _address: Address, _site: SiteId) {}
  fn accumulate(edit self, _address: Address, _site: SiteId, _amount: F64) {}
}

fn Stopwatch.end_pass(edit self, steps: Int) {
  edit run = @open[@open.size - 1]
  run.pass_steps.push(steps - run.pass_start)
  run.pass_start = steps
}

// `share` is the loop's part of all the steps, as a percentage.
pub data Estimate { share: F64, gain: F64 }

// Returns an estimate for each loop, by its offset in the source.
pub fn plain_estimates(source: Str, cores: Int, max_steps: Int) -> Map<Size, Estimate> {
  program = compiler.compile(source)
  var stopwatch = Stopwatch {}, estimates = Map<Size, Estimate>()
  total = machine.run(program, edit stopwatch, max_steps, _ => {}).steps
  for id, written in program.loops {
    runs = stopwatch.ended.filter(run => run.id == id)
    serial = runs.sum(run => run.pass_steps.sum())
    spread = runs.sum(run => plain_finish(run.pass_steps, cores))
    estimates[written.at] = Estimate {
      share: 100.0 * F64(serial) / F64(total),
      gain: F64(total) / F64(total - serial + spread),
    }
  }

  estimates
}

// Gives each pass in turn to a core that has had the least to do, and returns the most that any
// has.
pub fn plain_finish(pass_steps: [Int], cores: Int) -> Int {
  // A core that never gets a pass makes no difference.
  var loads = List.filled(min(cores, pass_steps.size), 0)
  for steps in pass_steps {
    core = loads.find_min_by(load => load) else panic("there's a core")
    loads[core] += steps
  }

  loads.max() else 0
}
