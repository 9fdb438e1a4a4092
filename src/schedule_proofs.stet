// Why groups of cores and batches of passes follow the rule. It makes no difference which core has
// which load, so these lemmas only ask how many cores are free by each time. None of this runs.
part of schedule

// An `every` over Int would stop at 64 bits, and the rule's loads have no limit.
spec data Time { steps: Int }

spec fn free_by(loads: [Int], time: Int) -> Int { loads.count(load => load <= time) }

spec fn free_in(groups: [Group], time: Int) -> Int {
  groups.sum(group => if group.free_at <= time { group.cores } else { 0 })
}

spec fn is_latest_first(groups: [Group]) -> Bool {
  every j in 0..groups.size {
    every i in 0..j { groups[i].free_at > groups[j].free_at }
  }
}

spec fn has_more(groups: [Group], fewer: [Group], free_at: Int, cores: Int) -> Bool {
  every time: Time {
    free_in(groups, time.steps)
      == free_in(fewer, time.steps) + if free_at <= time.steps { cores } else { 0 }
  }
}

spec fn describes(groups: [Group], loads: [Int]) -> Bool {
  is_latest_first(groups)
    and every time: Time { free_in(groups, time.steps) == free_by(loads, time.steps) }
}

spec fn with_passes(loads: [Int], count: Int, steps: Int) -> [Int] {
  claim result.size == loads.size

  if count <= 0 { loads } else { with_pass(with_passes(loads, count - 1, steps), steps) }
}

proof fn equal_passes(cores: Int, passes: [Int], count: Int, steps: Int) {
  require 0 <= count <= passes.size
  require every i in passes.size - count..passes.size { passes[i] == steps }
  claim loads_after(cores, passes)
    == with_passes(loads_after(cores, passes[..passes.size - count]), count, steps)

  if count > 0 {
    equal_passes(cores, passes[..passes.size - 1], count - 1, steps)
  }
}

proof fn in_two_parts(loads: [Int], count: Int, more: Int, steps: Int) {
  require count >= 0, more >= 0
  claim with_passes(loads, count + more, steps)
    == with_passes(with_passes(loads, count, steps), more, steps)
}

proof fn free_between(loads: [Int], time: Int) {
  require loads.size > 0
  claim 0 <= free_by(loads, time) <= loads.size
  claim (free_by(loads, time) > 0) == (earliest(loads) <= time)
  claim (free_by(loads, time) == loads.size) == (latest(loads) <= time)
}

// A pass takes a core as soon as there is one, and gives it back that many steps later.
proof fn one_pass(loads: [Int], steps: Int, time: Int) {
  require loads.size > 0
  claim free_by(with_pass(loads, steps), time)
    == max(free_by(loads, time) - 1, 0) + min(free_by(loads, time - steps), 1)
}

// So do several, if they can all begin before any of them ends.
proof fn several_passes(loads: [Int], count: Int, steps: Int, time: Int) {
  require loads.size > 0, steps >= 0, 0 <= count <= free_by(loads, earliest(loads) + steps)
  claim free_by(with_passes(loads, count, steps), time)
    == max(free_by(loads, time) - count, 0) + min(free_by(loads, time - steps), count)
  decreases count

  if count > 0 {
    several_passes(loads, count - 1, steps, time)
    several_passes(loads, count - 1, steps, time - steps)
    one_pass(with_passes(loads, count - 1, steps), steps, time)
    free_between(loads, time - steps - steps)
    prove if earliest(loads) + steps <= time - steps { count <= free_by(loads, time - steps) }
  }
}

proof fn whole_rounds(loads: [Int], rounds: Int, steps: Int) {
  require loads.size > 0, steps >= 0, rounds >= 0, latest(loads) <= earliest(loads) + steps
  claim is_delayed(loads, with_passes(loads, rounds * loads.size, steps), rounds * steps)
  decreases rounds

  if rounds > 0 {
    whole_rounds(loads, rounds - 1, steps)
    before = with_passes(loads, (rounds - 1) * loads.size, steps)
    delayed_extremes(loads, before, (rounds - 1) * steps)
    one_round(before, steps)
    in_two_parts(loads, (rounds - 1) * loads.size, loads.size, steps)
  }
}

spec fn is_delayed(loads: [Int], later: [Int], delay: Int) -> Bool {
  later.size == loads.size and every time: Time {
    free_by(later, time.steps) == free_by(loads, time.steps - delay)
  }
}

proof fn one_round(loads: [Int], steps: Int) {
  require loads.size > 0, steps >= 0, latest(loads) <= earliest(loads) + steps
  claim is_delayed(loads, with_passes(loads, loads.size, steps), steps)

  prove every time: Time {
    free_by(with_passes(loads, loads.size, steps), time.steps) == free_by(loads, time.steps - steps)
  } by {
    several_passes(loads, loads.size, steps, time.steps)
  }
}

proof fn delayed_extremes(loads: [Int], later: [Int], delay: Int) {
  require loads.size > 0, is_delayed(loads, later, delay)
  claim earliest(later) == earliest(loads) + delay and latest(later) == latest(loads) + delay

  prove every time in [
    earliest(later),
    latest(later),
    earliest(loads) + delay,
    latest(loads) + delay,
  ] {
    (earliest(later) <= time) == (earliest(loads) + delay <= time)
      and (latest(later) <= time) == (latest(loads) + delay <= time)
  } by {
    free_between(later, time)
    free_between(loads, time - delay)
  }
}

proof fn from_idle(loads: [Int], count: Int, steps: Int) {
  require loads.size > 0, steps >= 0, count >= 0, earliest(loads) == 0, latest(loads) == 0
  claim earliest(with_passes(loads, count, steps)) == count / loads.size * steps
  claim latest(with_passes(loads, count, steps))
    == count / loads.size * steps + if count % loads.size == 0 { 0 } else { steps }

  rounds = count / loads.size
  level = with_passes(loads, rounds * loads.size, steps)
  whole_rounds(loads, rounds, steps)
  delayed_extremes(loads, level, rounds * steps)
  in_two_parts(loads, rounds * loads.size, count % loads.size, steps)
  if count % loads.size > 0 { part_round(level, count % loads.size, steps) }
}

proof fn part_round(loads: [Int], count: Int, steps: Int) {
  require 0 < count < loads.size, steps >= 0, earliest(loads) == latest(loads)
  claim earliest(with_passes(loads, count, steps)) == latest(loads)
  claim latest(with_passes(loads, count, steps)) == latest(loads) + steps

  later = with_passes(loads, count, steps)
  prove every time in [earliest(later), latest(later), latest(loads), latest(loads) + steps] {
    (earliest(later) <= time) == (latest(loads) <= time)
      and (latest(later) <= time) == (latest(loads) + steps <= time)
  } by {
    several_passes(loads, count, steps, time)
    free_between(later, time)
    free_between(loads, time)
  }
}

proof fn last_pass_ends(cores: Int, passes: [Int], steps: Int) {
  require cores >= 1, steps >= 0
  claim run_time(cores, passes + [steps])
    == max(latest(loads_after(cores, passes)), earliest(loads_after(cores, passes)) + steps)
}

// Once any of the fewer cores is free, all the extra ones are too.
proof fn stay_ahead(cores: Int, more: Int, passes: [Int], time: Int) {
  require 1 <= cores <= more, every steps in passes { steps >= 0 }
  claim if free_by(loads_after(cores, passes), time) > 0 {
    free_by(loads_after(more, passes), time)
      >= free_by(loads_after(cores, passes), time) + more - cores
  }

  decreases passes.size

  if passes.last() is some(steps) {
    before = passes[..passes.size - 1]
    stay_ahead(cores, more, before, time)
    stay_ahead(cores, more, before, time - steps)
    one_pass(loads_after(cores, before), steps, time)
    one_pass(loads_after(more, before), steps, time)
  }
}

proof fn extremes(groups: [Group], loads: [Int]) {
  require loads.size > 0, describes(groups, loads)
  claim groups.size > 0
  claim earliest(loads) == groups[groups.size - 1].free_at and latest(loads) == groups[0].free_at

  free_between(loads, earliest(loads))
  free_between(loads, groups[groups.size - 1].free_at)
  free_between(loads, latest(loads))
  free_between(loads, groups[0].free_at)
  prove if latest(loads) < groups[0].free_at {
    free_in(groups, latest(loads)) < free_in(groups, groups[0].free_at)
  }
}

proof fn take_rounds(before: [Group], groups: [Group], loads: [Int], rounds: Int, steps: Int) {
  require loads.size > 0, steps >= 0, rounds >= 0, latest(loads) <= earliest(loads) + steps
  require describes(before, loads), groups.size == before.size
  require every i, group in groups {
    group.cores == before[i].cores and group.free_at == before[i].free_at + rounds * steps
  }

  claim describes(groups, with_passes(loads, rounds * loads.size, steps))

  whole_rounds(loads, rounds, steps)
}

proof fn take_first(before: [Group], groups: [Group], loads: [Int], count: Int, steps: Int) {
  require loads.size > 0, steps >= 0, before.size > 0, describes(before, loads)
  require 0 <= count <= before[before.size - 1].cores, is_latest_first(groups)
  require every time: Time {
    free_in(groups, time.steps)
      == free_in(before, time.steps)
        - if earliest(loads) <= time.steps < earliest(loads) + steps { count } else { 0 }
  }

  claim describes(groups, with_passes(loads, count, steps))

  prove every time: Time {
    if earliest(loads) <= time.steps { count <= free_in(before, time.steps) }
  }

  prove every time: Time {
    free_in(groups, time.steps) == free_by(with_passes(loads, count, steps), time.steps)
  } by {
    several_passes(loads, count, steps, time.steps)
    free_between(loads, time.steps - steps)
  }
}
