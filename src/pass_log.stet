// Finds which pass of a run a tick fell in. A pass lasts one tick, plus those of the loops inside
// it. Passes of equal length share an entry, so a regular nest needs no memory however long it
// runs.
import ./stamp { Tick }

type Stretch { first_pass: Int, start: Tick, ticks_per_pass: u64 }

pub type PassLog {
  pub readonly finished: Size,
  pub readonly pass_start: Tick,  // When the pass that's under way began.
  latest: Stretch,
  earlier: List<Stretch>,
  pub readonly starts: ProofOnly<List<Tick>>,  // When every pass began.
}
  claim @starts.size == @finished + 1 and @starts[@finished] == @pass_start
  claim describes(@latest, @finished + 1, @starts)
  claim every i, stretch in @earlier {
    next = @earlier.get(i + 1) else @latest
    describes(stretch, next.first_pass, @starts)
  }

// The stretch gives the start of each of its passes, and of the pass after them.
spec fn describes(stretch: Stretch, pass_after: Int, starts: [Tick]) -> Bool {
  1 <= stretch.first_pass <= pass_after <= starts.size
    and every i in stretch.first_pass - 1..pass_after {
      starts[i] == stretch.start + (i + 1 - stretch.first_pass) * stretch.ticks_per_pass
    }
}

pub fn PassLog.new(start: Tick) -> PassLog {
  claim result.starts == [start]

  PassLog {
    finished: 0,
    pass_start: start,
    latest: Stretch { first_pass: 1, start, ticks_per_pass: 0 },
    earlier: [],
    starts: proof_only([start]),
  }
}

pub inline fn PassLog.next_pass(edit self, now: Tick) {
  require now > @pass_start
  claim @starts == old @starts + [now]

  ticks = now - @pass_start
  if ticks != @latest.ticks_per_pass {
    if @finished > 0 { @earlier.push(@latest) }
    @latest = Stretch { first_pass: @finished + 1, start: @pass_start, ticks_per_pass: ticks }
  }

  @finished += 1
  @pass_start = now
  @starts = proof_only(@starts + [now])
}

// The tick has to be in a finished pass. Passes count from 1.
pub fn PassLog.pass_at(self, tick: Tick) -> Int {
  require tick < @pass_start
  claim 1 <= result <= @finished and @starts[result - 1] <= tick < @starts[result]

  stretch = if tick >= @latest.start {
    @latest
  } else {
    @earlier[@earlier.partition_point(entry => entry.start <= tick) - 1]
  }

  stretch.first_pass + Int((tick - stretch.start) / stretch.ticks_per_pass)
}

type Length = u64 where 1 <= it <= 3

test "every tick is found in its own pass" (lengths: List<Length>) {
  var log = PassLog(5), pass_of_tick = List<Int>()
  for i, length in lengths {
    start = u64(pass_of_tick.size) + 5
    log.next_pass(start + length)
    pass_of_tick.grow_by(Int(length), i + 1)
    for offset, pass in pass_of_tick { expect log.pass_at(u64(offset) + 5) == pass }
  }
}

test "passes of one length take no memory" {
  var log = PassLog(0)
  for i in 0..1000 { log.next_pass(u64(7 * i + 7)) }
  expect log.earlier.is_empty() and log.pass_at(6999) == 1000
}
