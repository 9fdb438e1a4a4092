// Follows how often each pass of a run steps a possible counter. Each `additions` is the number of
// times that the variable has been added to since the model began.
import ./code { VariableId }

pub type StepCount {
  pub readonly variable: VariableId,
  at_pass_start: Size,
  per_pass: Int? = none,  // How often the first pass stepped it.
  is_even: Bool = true,
  pub readonly starts: ProofOnly<List<Size>>,  // The additions as each pass began.
}
  claim @starts.last() == @at_pass_start
  claim if @per_pass is some(count) {
    @starts.size > 1 and count == @starts[1] - @starts[0]
  } else {
    @starts.size == 1
  }

  claim @is_even == follow_pass_number(@starts)

pub spec fn follow_pass_number(starts: [Size]) -> Bool {
  every pass in 1..starts.size { starts[pass] == starts[0] + pass * (starts[1] - starts[0]) }
}

pub fn StepCount.new(variable: VariableId, additions: Size) -> StepCount {
  claim result.starts == [additions]

  StepCount { variable, at_pass_start: additions, starts: proof_only([additions]) }
}

pub inline fn StepCount.next_pass(edit self, additions: Size) {
  claim @starts == old @starts + [additions]

  count = additions - replace(edit @at_pass_start, additions)
  if @per_pass is none { @per_pass = count }
  if @per_pass != count { @is_even = false }
  @starts = proof_only(@starts + [additions])
}

// The pass that leaves the loop doesn't finish, so it may make fewer steps, but never more.
pub fn StepCount.ends_evenly(self, additions: Size) -> Bool {
  claim result
    == (@starts.size == 1
      or (follow_pass_number(@starts)
        and additions <= @starts[0] + @starts.size * (@starts[1] - @starts[0])))

  per_pass = @per_pass else return true
  @is_even and additions - @at_pass_start <= per_pass
}

// Has the present pass made fewer steps than the first one did?
pub fn StepCount.stops_short(self, additions: Size) -> Bool {
  @per_pass is some(count) and additions - @at_pass_start < count
}
