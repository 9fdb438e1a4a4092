// The rule that a schedule is proved to follow, one pass and one core at a time. None of this runs.
part of schedule

// How long a run takes, given the steps of each of its passes.
pub spec fn run_time(cores: Int, passes: [Int]) -> Int {
  // It's never slower than on one core, or faster than an equal sharing or than any one pass.
  claim if cores >= 1 and passes.all(steps => steps >= 0) {
    0 <= result <= passes.sum() <= result * cores and passes.all(steps => steps <= result)
  }

  latest(loads_after(cores, passes))
}

pub proof fn more_cores_are_never_slower(cores: Int, more: Int, passes: [Int]) {
  require 1 <= cores <= more, every steps in passes { steps >= 0 }
  claim run_time(more, passes) <= run_time(cores, passes)

  stay_ahead(cores, more, passes, run_time(cores, passes))
  free_between(loads_after(more, passes), run_time(cores, passes))
}

// A core's load is the steps that it has been given, which is also when it's next free.
spec fn loads_after(cores: Int, passes: [Int]) -> [Int] {
  claim if cores >= 1 { result.size == cores and result.sum() == passes.sum() }
  claim if passes.all(steps => steps >= 0) {
    every load in result { load >= 0 }
  }

  claim if cores >= 1 and passes.all(steps => steps >= 0) {
    every steps in passes { steps <= latest(result) }
  }

  steps = passes.last() else return range_list(0, cores).map(_ => 0)
  with_pass(loads_after(cores, passes[..passes.size - 1]), steps)
}

// The whole pass goes to a core that's free first.
spec fn with_pass(loads: [Int], steps: Int) -> [Int] {
  claim result.size == loads.size
  claim if loads.size > 0 and steps >= 0 {
    latest(result) == max(latest(loads), earliest(loads) + steps)
  }

  core = loads.find_where(load => load == earliest(loads)) else return loads
  loads.with_item_at(core, loads[core] + steps)
}

spec fn earliest(loads: [Int]) -> Int {
  claim loads.is_empty() or loads.has(result)
  claim every load in loads { result <= load }

  last = loads.last() else return 0
  if loads.size == 1 { last } else { min(earliest(loads[..loads.size - 1]), last) }
}

spec fn latest(loads: [Int]) -> Int {
  claim loads.is_empty() or loads.has(result)
  claim every load in loads { load <= result }

  last = loads.last() else return 0
  if loads.size == 1 { last } else { max(latest(loads[..loads.size - 1]), last) }
}
