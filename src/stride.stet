// Follows how far each pass of a run moves a possible counter that steps by a name. The name's
// value may change, so stepping it equally often isn't enough. Each `distance` is the sum of one
// pass's steps, and each `additions` is as for a tally.
import ./code { VariableId }
import ./tally { Tally }

pub type Stride {
  pub readonly tally: Tally,
  per_pass: F64? = none,  // How far the first pass moved it.
  is_even: Bool = true,
}

pub fn Stride.new(variable: VariableId, additions: Size) -> Stride {
  Stride { tally: Tally(variable, additions) }
}

pub inline fn Stride.next_pass(edit self, additions: Size, distance: F64) {
  @tally.next_pass(additions)
  if @per_pass is none { @per_pass = distance }
  if @per_pass != distance { @is_even = false }
}

// The pass that leaves the loop may stop partway, but only by making fewer steps.
pub fn Stride.ends_evenly(self, additions: Size, distance: F64) -> Bool {
  per_pass = @per_pass else return true
  is_partway = 0.0 <= distance <= per_pass or per_pass <= distance <= 0.0
  @is_even
    and @tally.ends_evenly(additions)
    and if @tally.stops_short(additions) { is_partway } else { distance == per_pass }
}
