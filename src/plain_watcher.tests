// The slow and obvious way to gather evidence. It has no stamps and no nesting levels: it takes one
// run of one loop at a time, and searches the whole list of its accesses.
import ./code { Address, LoopId, Program }
import ./evidence { Access, AccessKind, Dependency, DependencyKind, Evidence, Usage }
import ./tracing { Event }

// A cell is an address, and the number of times that its variable had been declared.
type Touch { cell: (Address, Int), access: Access }

type Run {
  id: LoopId,
  first_index: Int?,
  pass: Int = 1,
  is_open: Bool = true,
  touches: List<Touch> = [],
}

fn Touch.reads(self) -> Bool { @access.kind is not :store }
fn Touch.writes(self) -> Bool { @access.kind is not :load }
fn Touch.adds(self) -> Bool { @access.kind is :accumulate }

pub fn plain_evidence(program: Program, events: [Event]) -> List<Evidence> {
  var loops = program.loops.map(_ => Evidence {})
  for run in split_into_runs(events) {
    edit seen = loops[run.id]
    seen.runs += 1
    for i, touch in run.touches {
      variable = program.sites[touch.access.site].variable
      history = run.touches[..i].filter(other => other.cell == touch.cell)
      for (kind, source) in sources(touch, history) {
        edit sightings = seen.usages.get_or_insert(variable, Usage {}).sightings(kind)
        sightings.count += 1
        if sightings.nearest is some(best)
            and best.later.pass - best.earlier.pass <= touch.access.pass - source.access.pass {
          continue
        }

        sightings.nearest = Dependency {
          address: touch.cell.0,
          earlier: source.access,
          later: touch.access,
          run: seen.runs,
          first_index: run.first_index,
        }
      }
    }
  }

  loops
}

// Returns the accesses of earlier passes that this one depends on, from its cell's history in a
// run.
fn sources(touch: Touch, history: [Touch]) -> List<(DependencyKind, Touch)> {
  var found = List<(DependencyKind, Touch)>()
  pass = touch.access.pass
  if history.last_where(other => other.writes()) is some(last) and last.access.pass < pass {
    found.push(
      (
        if not touch.reads() {
          :output
        } else if touch.adds() and last.adds() {
          :sum
        } else {
          :flow
        },
        last,
      )
    )
  }

  // Reads see the value from before the loop until the first write, which may itself be a read.
  first_write = history.find_where(other => other.writes()) else history.size
  exposed =
    history.first_items(first_write + 1).filter(other => other.reads() and other.access.pass < pass)
  if touch.writes() and exposed.last() is some(last) and not (touch.adds() and last.adds()) {
    is_first =
      not history.any(other => other.writes() and other.access.pass > exposed[0].access.pass)
    if is_first { found.push((:anti, last)) }
  }

  found
}

fn split_into_runs(events: [Event]) -> List<Run> {
  var runs = List<Run>(), declarations = Map<Address, Int>()
  for event in events {
    match event {
      :enter_loop(id, first_index) => runs.push(Run { id, first_index })
      :next_pass => runs[innermost(runs)].pass += 1
      :leave_loop(_) => runs[innermost(runs)].is_open = false
      :declare(base, size) => for address in base..base + size { declarations.increment(address) }
      :load(address, site) | :store(address, site) | :accumulate(address, site) => {
        cell = (address, declarations[address])
        for edit run in runs {
          if run.is_open {
            run.touches.push(Touch {
              cell,
              access: Access { kind: kind_of(event), site, pass: run.pass },
            })
          }
        }
      }
    }
  }

  runs
}

fn innermost(runs: [Run]) -> Size {
  runs.find_last_where(run => run.is_open) else panic("no loop is open")
}

fn kind_of(access: Event) -> AccessKind {
  if access is :load(_, _) { :load } else if access is :store(_, _) { :store } else { :accumulate }
}
