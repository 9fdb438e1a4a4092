// Adds up the steps that each pass of a run makes by a name.
import ./arithmetic { max_whole }

pub type Travel {
  distance: F64 = 0.0,  // In the present pass.
  first_step: F64? = none,
  has_unequal_steps: Bool = false,
  has_been_huge: Bool = false,
}

pub fn Travel.new() -> Travel { Travel {} }

pub inline fn Travel.add(edit self, step: F64) {
  if @first_step is none { @first_step = step }
  if @first_step != step { @has_unequal_steps = true }
  @distance += step
  if @distance.abs() >= F64(max_whole) { @has_been_huge = true }
}

// Returns the pass's distance. The next starts from 0, so that the same steps always round alike.
pub inline fn Travel.end_pass(edit self) -> F64 { replace(edit @distance, 0.0) }

// A huge distance can round a whole step away, and make unequal passes look equal. That doesn't
// matter if all the steps are equal, since counting them is then enough.
pub fn Travel.may_hide_step(self) -> Bool { @has_been_huge and @has_unequal_steps }
