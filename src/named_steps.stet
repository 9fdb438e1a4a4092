// Follows how far each pass of a run moves a possible counter that steps by a name. The name's
// value may change, so stepping it equally often isn't enough. Each `distance` is the sum of one
// pass's steps, and each `additions` is as for a StepCount.
import ./code { VariableId }
import ./step_count { StepCount, follow_pass_number }

pub type NamedSteps {
  pub readonly count: StepCount,
  per_pass: F64? = none,  // How far the first pass moved it.
  is_even: Bool = true,
  pub readonly distances: ProofOnly<List<F64>>,  // Those of the finished passes.
}
  claim @count.starts.size == @distances.size + 1
  claim identical(@per_pass, @distances.first())
  claim @is_even == every distance in @distances { distance == @distances[0] }

pub fn NamedSteps.new(variable: VariableId, additions: Size) -> NamedSteps {
  claim result.count.starts == [additions] and result.distances.is_empty()

  NamedSteps { count: StepCount(variable, additions), distances: proof_only([]) }
}

pub inline fn NamedSteps.next_pass(edit self, additions: Size, distance: F64) {
  claim @count.starts == old @count.starts + [additions]
  claim identical(@distances, old @distances + [distance])

  @count.next_pass(additions)
  if @per_pass is none { @per_pass = distance }
  if @per_pass != distance { @is_even = false }
  @distances = proof_only(@distances + [distance])
}

// The pass that leaves the loop may stop partway, but only by making fewer steps.
pub fn NamedSteps.ends_evenly(self, additions: Size, distance: F64) -> Bool {
  claim result == (@distances.is_empty() or @is_steady(additions, distance))

  per_pass = @per_pass else return true
  is_partway = 0.0 <= distance <= per_pass or per_pass <= distance <= 0.0
  @is_even
    and @count.ends_evenly(additions)
    and if @count.stops_short(additions) { is_partway } else { distance == per_pass }
}

spec fn NamedSteps.is_steady(self, additions: Size, last: F64) -> Bool {
  require not @distances.is_empty()

  starts = @count.starts
  first = @distances[0]
  after_full_pass = starts[0] + starts.size * (starts[1] - starts[0])
  follow_pass_number(starts)
    and every distance in @distances { distance == first }
    and ((additions == after_full_pass and last == first)
      or (additions < after_full_pass and (0.0 <= last <= first or first <= last <= 0.0)))
}
