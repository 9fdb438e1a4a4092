// The loops that are running, outermost first. It says which of them separates an earlier tick from
// the present. A *run* is one execution of a loop, from its first pass to its last.
import ./stamp { Tick }

pub data Level { run_start: Tick, pass_start: Tick }

pub type Nest { pub readonly now: Tick, pub readonly levels: List<Level> }
  claim every level in @levels { level.run_start <= level.pass_start <= @now }

  // Each run began during the current pass of every loop around it.
  claim every inner in 0..@levels.size {
    every outer in 0..inner { @levels[outer].pass_start < @levels[inner].run_start }
  }

pub fn Nest.new() -> Nest { Nest { now: 0, levels: [] } }

pub fn Nest.enter(edit self) {
  claim @now == old @now + 1
  claim @levels == old @levels + [Level { run_start: @now, pass_start: @now }]

  @now += 1
  @levels.push(Level { run_start: @now, pass_start: @now })
}

pub inline fn Nest.next_pass(edit self) {
  claim @now == old @now + 1
  claim @levels.size == old @levels.size
  claim every k, level in old @levels {
    @levels[k] == if k == @levels.size - 1 { Level { ..level, pass_start: @now } } else { level }
  }

  @now += 1
  @levels[@levels.size - 1].pass_start = @now
}

pub fn Nest.leave(edit self) {
  claim @now == old @now and @levels == (old @levels)[..old @levels.size - 1]

  _ = @levels.pop() else panic("a loop is entered before it's left")
}

// Returns how many of the open runs had begun by a tick. They're always the outermost.
pub inline fn Nest.shared_depth(self, tick: Tick) -> Size {
  claim result <= @levels.size
  claim every k in 0..@levels.size { (k < result) == (@levels[k].run_start <= tick) }

  var depth = @levels.size
  while depth > 0 and @levels[depth - 1].run_start > tick { depth -= 1 }
  depth
}

// Returns the level that a dependency on an access at this tick is charged to.
pub inline fn Nest.carrier(self, tick: Tick) -> Size? {
  // A loop is charged exactly when the tick is in an earlier pass of its current run.
  claim every k in 0..@levels.size {
    (result == k) == (@levels[k].run_start <= tick < @levels[k].pass_start)
  }

  // The loops around it are still in the same pass, and those inside it have started again.
  claim if result is some(level) {
    level < @levels.size
      and every outer in 0..level { @levels[outer].pass_start <= tick }
      and every inner in level + 1..@levels.size { tick < @levels[inner].run_start }
  }

  depth = @shared_depth(tick)
  if depth > 0 and tick < @levels[depth - 1].pass_start { depth - 1 } else { none }
}

test "the charge moves outward as loops end" {
  var nest = Nest()
  nest.enter()
  nest.enter()
  tick = nest.now
  expect nest.carrier(tick) is none
  nest.next_pass()
  expect nest.carrier(tick) == 1

  // A second run of the inner loop, in the same outer pass, is just what comes next.
  nest.leave()
  nest.enter()
  expect nest.carrier(tick) is none
  nest.leave()
  nest.next_pass()
  nest.enter()
  expect nest.carrier(tick) == 0 and nest.carrier(0) is none
}
