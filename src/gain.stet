// How much a loop could gain from more cores. Work is counted in the machine's steps.

pub type Cores = Int where it >= 1

// The fewest steps that a run could take, if cores cost nothing to start. A pass is on one core at
// a time, but may be paused and moved to another.
pub fn spread_steps(steps: Size, longest_pass: Size, cores: Cores) -> Size {
  require longest_pass <= steps
  claim longest_pass <= result <= steps
  claim result * cores >= steps
  claim result == longest_pass or (result - 1) * cores < steps

  max(longest_pass, steps.ceil_div(cores))
}

// In the time that's left, the cores could still do all of the steps between them.
pub spec fn could_save(cores: Int, steps: Int, saved_steps: Int) -> Bool {
  0 <= saved_steps <= steps and (steps - saved_steps) * cores >= steps
}

// How many times faster the whole model would be with that many fewer steps.
pub fn speedup(total_steps: Int, saved_steps: Int) -> F64 {
  require 0 <= saved_steps < total_steps

  F64(total_steps) / F64(total_steps - saved_steps)
}

expect spread_steps(100, 1, 8) == 13
expect spread_steps(100, 90, 8) == 90
expect speedup(100, 75) == 4.0
