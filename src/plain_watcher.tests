// The slow and obvious way to gather evidence. It has no stamps and no nesting levels: it takes one
// run of one loop at a time, and searches the whole list of its accesses.
import ./code { Address, LoopId, Program, SiteId }
import ./evidence { Access, AccessKind, Dependency, DependencyKind, Evidence, Usage }
import ./tracing { Event }

// A cell is an address, and the number of times that its variable had been declared.
type Touch { cell: (Address, Int), access: Access }

type Run {
  id: LoopId,
  first_index: Int?,
  pass: Int = 1,
  is_open: Bool = true,
  touches: List<Touch> = [],
  next_touches: Map<(Address, Int), AccessKind> = Map(),  // Each cell's first after the run.
}

fn Touch.reads(self) -> Bool { @access.kind is not :store }
fn Touch.writes(self) -> Bool { @access.kind is not :load }
fn Touch.adds(self) -> Bool { @access.kind is :accumulate }

pub fn plain_evidence(program: Program, events: [Event]) -> List<Evidence> {
  var loops = program.loops.map(written => Evidence { even_counters: written.counters })
  for run in split_into_runs(events) {
    edit seen = loops[run.id]
    seen.runs += 1
    if run.pass > 2 { seen.has_repeated = true }
    seen.even_counters.retain(id => run.steps_evenly(program.variables[id].base))
    for i, touch in run.touches {
      variable = program.sites[touch.access.site].variable
      history = run.touches[..i].filter(other => other.cell == touch.cell)
      if plain_use(touch, history) is some(site) {
        edit usage = seen.usages.get_or_insert(variable, Usage {})
        usage.plain_use = usage.plain_use else site
      }

      for (kind, source) in sources(touch, history) {
        edit usage = seen.usages.get_or_insert(variable, Usage {})
        if kind is :output {
          if history.any(other => other.reads()) { usage.is_read_within = true }
          if run.next_touches.get(touch.cell) is some(:load | :accumulate) {
            usage.is_read_after = true
          }
        }

        edit sightings = usage.sightings(kind)
        sightings.count += 1
        if sightings.nearest is some(best)
            and best.later.pass - best.earlier.pass <= touch.access.pass - source.access.pass {
          continue
        }

        sightings.nearest = Dependency {
          address: touch.cell.0,
          earlier: source.access,
          later: touch.access,
          run: seen.runs,
          first_index: run.first_index,
        }
      }
    }
  }

  loops
}

// Returns the accesses of earlier passes that this one depends on, from its cell's history in a
// run.
fn sources(touch: Touch, history: [Touch]) -> List<(DependencyKind, Touch)> {
  var found = List<(DependencyKind, Touch)>()
  pass = touch.access.pass
  if history.last_where(other => other.writes()) is some(last) and last.access.pass < pass {
    found.push(
      (
        if not touch.reads() {
          :output
        } else if touch.adds() and last.adds() {
          :sum
        } else {
          :flow
        },
        last,
      )
    )
  }

  // Reads see the value from before the loop until the first write, which may itself be a read.
  first_write = history.find_where(other => other.writes()) else history.size
  exposed =
    history.first_items(first_write + 1).filter(other => other.reads() and other.access.pass < pass)
  if touch.writes() and exposed.last() is some(last) and not (touch.adds() and last.adds()) {
    is_first =
      not history.any(other => other.writes() and other.access.pass > exposed[0].access.pass)
    if is_first { found.push((:anti, last)) }
  }

  found
}

fn plain_use(touch: Touch, history: [Touch]) -> SiteId? {
  if not touch.adds() {
    return if history.any(other => other.adds()) { touch.access.site } else { none }
  }

  plain = history.filter(other => not other.adds())
  (plain.last_where(other => other.writes()) else plain.last())?.access.site
}

fn Run.steps_evenly(self, address: Address) -> Bool {
  steps = @touches.filter(touch => touch.adds() and touch.cell.0 == address)
  counts = List.filled_by(@pass, i => steps.count(step => step.access.pass == i + 1))
  counts[..@pass - 1].all(count => count == counts.max())
}

fn split_into_runs(events: [Event]) -> List<Run> {
  var runs = List<Run>(), declarations = Map<Address, Int>()
  for event in events {
    match event {
      :enter_loop(id, first_index) => runs.push(Run { id, first_index })
      :next_pass => runs[innermost(runs)].pass += 1
      :leave_loop(_) => runs[innermost(runs)].is_open = false
      :declare(base, size) => for address in base..base + size { declarations.increment(address) }
      :load(address, site) | :store(address, site) | :accumulate(address, site) => {
        cell = (address, declarations[address])
        for edit run in runs {
          if not run.is_open and not run.next_touches.has(cell) {
            run.next_touches[cell] = kind_of(event)
          }

          if run.is_open {
            run.touches.push(Touch {
              cell,
              access: Access { kind: kind_of(event), site, pass: run.pass },
            })
          }
        }
      }
    }
  }

  runs
}

fn innermost(runs: [Run]) -> Size {
  runs.find_last_where(run => run.is_open) else panic("no loop is open")
}

fn kind_of(access: Event) -> AccessKind {
  if access is :load(_, _) { :load } else if access is :store(_, _) { :store } else { :accumulate }
}
