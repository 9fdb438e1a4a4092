// How long a run of a loop would take on several cores. Its passes are handed out in order, each to
// the core that's free first, where it stays to its end. Times are in steps since the run began.
import ./gain { Cores }

// Cores that are next free at the same time. Any number of them cost no more to follow than one.
data Group { free_at: Size, cores: Cores }

pub type Schedule {
  pub readonly cores: Cores,
  groups: List<Group>,  // The latest is first.

  // Equal passes wait here, so that they can be handed out together.
  waiting: Size = 0,
  steps_each: Size = 0,
}

pub fn Schedule.new(cores: Cores) -> Schedule {
  Schedule { cores, groups: [Group { free_at: 0, cores }] }
}

pub inline fn Schedule.add_pass(edit self, steps: Size) {
  if steps != @steps_each {
    hand_out(edit @groups, @cores, @waiting, @steps_each)
    @waiting = 0
    @steps_each = steps
  }

  @waiting += 1
}

// Returns when the last core is done, and leaves the schedule empty for another run.
pub fn Schedule.finish(edit self, last_pass: Size) -> Size {
  waiting = replace(edit @waiting, 0)
  if @groups[0].free_at == 0 { return even_end(@cores, waiting, @steps_each, last_pass) }

  hand_out(edit @groups, @cores, waiting, @steps_each)
  end = max(@groups[0].free_at, @groups[@groups.size - 1].free_at + last_pass)
  @groups.clear()
  @groups.push(Group { free_at: 0, cores: @cores })
  end
}

// A shortcut for the commonest run, in which all the passes but the last are equal.
fn even_end(cores: Cores, count: Size, steps: Size, last_pass: Size) -> Size {
  last_round = if count % cores == 0 { last_pass } else { max(steps, last_pass) }
  count / cores * steps + last_round
}

// Hands out `count` passes that each take `steps`.
fn hand_out(edit groups: List<Group>, cores: Cores, count: Size, steps: Size) {
  var left = count
  while left > 0 {
    first = groups[groups.size - 1]
    if left >= cores and groups[0].free_at <= first.free_at + steps {
      // No core is more than a pass ahead of another, so they take turns.
      rounds = left / cores
      for edit group in groups { group.free_at += rounds * steps }
      left -= rounds * cores
    } else {
      taken = min(first.cores, left)
      if taken == first.cores { _ = groups.pop() } else { groups[groups.size - 1].cores -= taken }
      add_group(edit groups, Group { free_at: first.free_at + steps, cores: taken })
      left -= taken
    }
  }
}

// Searching from the earliest group goes past no more groups than the new pass has steps. So
// however many cores there are, this takes less time than the machine took to run that pass.
inline fn add_group(edit groups: List<Group>, added: Group) {
  var at = groups.size
  while at > 0 and groups[at - 1].free_at < added.free_at { at -= 1 }
  if at > 0 and groups[at - 1].free_at == added.free_at {
    groups[at - 1].cores += added.cores
  } else {
    groups.insert(at, added)
  }
}
