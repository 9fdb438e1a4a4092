// How much a loop could gain from more cores. Work is counted in the machine's steps.

pub type Cores = Int where it >= 1

// In the time that's left, the cores could still do all of the steps between them.
pub spec fn could_save(cores: Int, steps: Int, saved_steps: Int) -> Bool {
  0 <= saved_steps <= steps and (steps - saved_steps) * cores >= steps
}

// How many times faster the whole model would be with that many fewer steps.
pub fn speedup(total_steps: Int, saved_steps: Int) -> F64 {
  require 0 <= saved_steps < total_steps

  F64(total_steps) / F64(total_steps - saved_steps)
}

expect speedup(100, 75) == 4.0
