// Finds which pass of a run a tick fell in. A pass lasts one tick, plus those of the loops inside
// it. Passes of equal length share an entry, so a regular nest needs no memory however long it
// runs.
import ./stamp { Tick }

type Stretch { first_pass: Int, start: Tick, ticks_per_pass: u64 }

pub type PassLog { pub readonly finished: Int, latest: Stretch, earlier: List<Stretch> }

pub fn PassLog.new() -> PassLog {
  PassLog {
    finished: 0,
    latest: Stretch { first_pass: 1, start: 0, ticks_per_pass: 0 },
    earlier: [],
  }
}

// Records a pass that took the ticks in `start..end`, straight after the one before it.
pub inline fn PassLog.record(edit self, start: Tick, end: Tick) {
  if end - start != @latest.ticks_per_pass {
    if @finished > 0 { @earlier.push(@latest) }
    @latest = Stretch { first_pass: @finished + 1, start, ticks_per_pass: end - start }
  }

  @finished += 1
}

// The tick has to be in a recorded pass. Passes count from 1.
pub fn PassLog.pass_at(self, tick: Tick) -> Int {
  stretch = if tick >= @latest.start {
    @latest
  } else {
    @earlier[@earlier.partition_point(entry => entry.start <= tick) - 1]
  }

  stretch.first_pass + Int((tick - stretch.start) / stretch.ticks_per_pass)
}

type Length = u64 where 1 <= it <= 3

test "every tick is found in its own pass" (lengths: List<Length>) {
  var log = PassLog(), pass_of_tick = List<Int>()
  for i, length in lengths {
    start = u64(pass_of_tick.size) + 5
    log.record(start, start + length)
    pass_of_tick.grow_by(Int(length), i + 1)
    for offset, pass in pass_of_tick { expect log.pass_at(u64(offset) + 5) == pass }
  }
}

test "passes of one length take no memory" {
  var log = PassLog()
  for i in 0..1000 { log.record(u64(7 * i), u64(7 * i + 7)) }
  expect log.earlier.is_empty() and log.pass_at(6999) == 1000
}
