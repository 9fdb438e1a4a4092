// All that one run knows of a possible counter that steps by a name. The name's value may change,
// so counting the steps isn't enough. A pass's `distance` is the sum of its steps, and each
// `additions` is as for a StepCount.
import ./arithmetic { is_whole, max_whole }
import ./code { VariableId }
import ./step_count { StepCount, follow_pass_number }

pub type NamedSteps {
  pub readonly count: StepCount,
  pub readonly distance: F64 = 0.0,              // That of the present pass, so far.
  pub readonly distances: ProofOnly<List<F64>>,  // Those of the finished passes.
  per_pass: F64? = none,                         // That of the first pass.
  is_even: Bool = true,

  // These cover every step of the run.
  first_step: F64? = none,
  has_unequal_steps: Bool = false,
  has_huge_distance: Bool = false,
  pub readonly has_fraction: Bool = false,
}
  claim @count.starts.size == @distances.size + 1
  claim identical(@per_pass, @distances.first())
  claim @is_even == every distance in @distances { distance == @distances[0] }

pub fn NamedSteps.new(variable: VariableId, additions: Size) -> NamedSteps {
  claim result.count.starts == [additions] and result.distances.is_empty()

  NamedSteps { count: StepCount(variable, additions), distances: proof_only([]) }
}

pub inline fn NamedSteps.add(edit self, step: F64) {
  claim @count.starts == old @count.starts and identical(@distances, old @distances)

  // Nearly every step equals the first, and then there's nothing new to learn from it.
  if @first_step != step {
    if @first_step is none { @first_step = step } else { @has_unequal_steps = true }
    if not is_whole(step) { @has_fraction = true }
  }

  @distance += step
  if @distance.abs() >= F64(max_whole) { @has_huge_distance = true }
}

pub inline fn NamedSteps.next_pass(edit self, additions: Size) {
  claim @count.starts == old @count.starts + [additions]
  claim identical(@distances, old @distances + [old @distance])

  @count.next_pass(additions)
  if @per_pass is none { @per_pass = @distance }
  if @per_pass != @distance { @is_even = false }
  @distances = proof_only(@distances + [@distance])
  @distance = 0.0  // Each pass starts from 0, so that the same steps always round alike.
}

// A huge distance can round a whole step away, and make unequal passes look equal. That doesn't
// matter if all the steps are equal, since counting them is then enough.
pub fn NamedSteps.may_hide_step(self) -> Bool { @has_huge_distance and @has_unequal_steps }

// The pass that leaves the loop may stop partway, but only by making fewer steps.
pub fn NamedSteps.ends_evenly(self, additions: Size) -> Bool {
  claim result == (@distances.is_empty() or @is_steady(additions, @distance))

  per_pass = @per_pass else return true
  is_partway = 0.0 <= @distance <= per_pass or per_pass <= @distance <= 0.0
  @is_even
    and @count.ends_evenly(additions)
    and if @count.stops_short(additions) { is_partway } else { @distance == per_pass }
}

spec fn NamedSteps.is_steady(self, additions: Size, last: F64) -> Bool {
  require not @distances.is_empty()

  starts = @count.starts
  first = @distances[0]
  after_full_pass = starts[0] + starts.size * (starts[1] - starts[0])
  follow_pass_number(starts)
    and every distance in @distances { distance == first }
    and ((additions == after_full_pass and last == first)
      or (additions < after_full_pass and (0.0 <= last <= first or first <= last <= 0.0)))
}
