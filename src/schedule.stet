// How long a run of a loop would take on several cores. Its passes are handed out in order, each to
// the core that's free first, where it stays to its end. Times are in steps since the run began.
part schedule_rules, schedule_proofs

import ./gain { Cores }

// Cores that are next free at the same time. Any number of them cost no more to follow than one.
data Group { free_at: Size, cores: Cores }

pub type Schedule {
  pub readonly cores: Cores,
  groups: List<Group>,  // The latest is first.

  // Equal passes wait here, so that they can be handed out together.
  waiting: Size = 0,
  steps_each: Size = 0,
  pub readonly passes: ProofOnly<List<Int>> = proof_only([]),  // The steps of each pass so far.
}
  claim @waiting <= @passes.size and every steps in @passes { steps >= 0 }
  claim every i in @passes.size - @waiting..@passes.size { @passes[i] == @steps_each }
  claim describes(@groups, loads_after(@cores, @passes[..@passes.size - @waiting]))

pub fn Schedule.new(cores: Cores) -> Schedule {
  claim result.cores == cores and result.passes == []

  Schedule { cores, groups: [Group { free_at: 0, cores }] }
}

pub inline fn Schedule.add_pass(edit self, steps: Size) {
  claim @cores == old @cores and @passes == old @passes + [steps]

  if steps != @steps_each {
    @hand_out()
    @steps_each = steps
  }

  @waiting += 1
  @passes = proof_only(@passes + [steps])
}

// Returns when the last core is done, and leaves the schedule empty for another run.
pub fn Schedule.finish(edit self, last_pass: Size) -> Size {
  claim result == run_time(@cores, old @passes + [last_pass])
  claim @cores == old @cores and @passes == []

  proof last_pass_ends(@cores, @passes, last_pass)
  end = if @groups[0].free_at == 0 {
    @even_end(last_pass)
  } else {
    @hand_out()
    proof extremes(@groups, loads_after(@cores, @passes))
    max(@groups[0].free_at, @groups[@groups.size - 1].free_at + last_pass)
  }

  @groups.clear()
  @groups.push(Group { free_at: 0, cores: @cores })
  @waiting = 0
  @passes = proof_only([])
  end
}

// A shortcut for the commonest run, in which all the passes but the last are equal.
fn Schedule.even_end(self, last_pass: Size) -> Size {
  proved require @groups.size > 0 and @groups[0].free_at == 0
  spec loads = loads_after(@cores, @passes)
  claim result == max(latest(loads), earliest(loads) + last_pass)

  spec idle = loads_after(@cores, @passes[..@passes.size - @waiting])
  proof equal_passes(@cores, @passes, @waiting, @steps_each)
  proof extremes(@groups, idle)
  proof from_idle(idle, @waiting, @steps_each)
  last_round = if @waiting % @cores == 0 { last_pass } else { max(@steps_each, last_pass) }
  @waiting / @cores * @steps_each + last_round
}

fn Schedule.hand_out(edit self) {
  claim @waiting == 0 and @cores == old @cores and @passes == old @passes

  spec loads = loads_after(@cores, @passes[..@passes.size - @waiting])
  proof equal_passes(@cores, @passes, @waiting, @steps_each)
  var left = @waiting
  while left > 0 {
    // The cores are as they'd be if the passes so far had been handed out one by one.
    invariant describes(@groups, with_passes(loads, @waiting - left, @steps_each))

    spec so_far = with_passes(loads, @waiting - left, @steps_each)
    spec before = @groups
    proof extremes(@groups, so_far)
    first = @groups[@groups.size - 1]
    if left >= @cores and @groups[0].free_at <= first.free_at + @steps_each {
      // No core is more than a pass ahead of another, so they take turns.
      rounds = left / @cores
      for edit group in @groups { group.free_at += rounds * @steps_each }
      proof take_rounds(before, @groups, so_far, rounds, @steps_each)
      proof in_two_parts(loads, @waiting - left, rounds * @cores, @steps_each)
      left -= rounds * @cores
    } else {
      taken = min(first.cores, left)
      remove_earliest(edit @groups, taken)
      add_group(edit @groups, Group { free_at: first.free_at + @steps_each, cores: taken })
      proof take_first(before, @groups, so_far, taken, @steps_each)
      proof in_two_parts(loads, @waiting - left, taken, @steps_each)
      left -= taken
    }
  }

  @waiting = 0
}

inline fn remove_earliest(edit groups: List<Group>, cores: Cores) {
  proved require groups.size > 0 and is_latest_first(groups)
  claim is_latest_first(groups)
  claim has_more(old groups, groups, old groups[groups.size - 1].free_at, cores)

  edit first = groups[groups.size - 1]
  if first.cores == cores { _ = groups.pop() } else { first.cores -= cores }
}

// Searching from the earliest group goes past no more groups than the new pass has steps. So
// however many cores there are, this takes less time than the machine took to run that pass.
inline fn add_group(edit groups: List<Group>, added: Group) {
  proved require is_latest_first(groups)
  claim is_latest_first(groups)
  claim has_more(groups, old groups, added.free_at, added.cores)

  var at = groups.size
  while at > 0 and groups[at - 1].free_at < added.free_at { at -= 1 }
  if at > 0 and groups[at - 1].free_at == added.free_at {
    groups[at - 1].cores += added.cores
  } else {
    groups.insert(at, added)
  }
}
