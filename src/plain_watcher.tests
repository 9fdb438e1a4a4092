// The slow and obvious way to gather evidence. It has no stamps and no nesting levels: it takes one
// run of one loop at a time, and searches the whole list of its accesses.
import ./code { Address, Counter, LoopId, Program, SiteId, Variable, VariableId }
import ./evidence { Access, AccessKind, Crossings, Dependency, DependencyKind, Evidence, Sharing }
import ./tracing { Event }

// A cell is an address, and the number of times that its variable had been declared.
// `time` is the access's position in the trace, and `amount` is what it adds.
type Touch { cell: (Address, Int), access: Access, time: Size, amount: F64 }

type Run {
  id: LoopId,
  first_index: Int?,
  pass: Int = 1,
  is_open: Bool = true,
  end: Size = 0,  // When it was left.
  touches: List<Touch> = [],
}

fn Touch.reads(self) -> Bool { @access.kind is not :store }
fn Touch.writes(self) -> Bool { @access.kind is not :load }
fn Touch.adds(self) -> Bool { @access.kind is :accumulate }

pub fn plain_evidence(program: Program, events: [Event]) -> List<Evidence> {
  var loops = List.filled(program.loops.size, Evidence {})
  for id, written in program.loops {
    for variable, counter in written.counters {
      is_fraction = counter.step is :constant(value) and value.floor_mod(1.0) != 0.0
      loops[id].even_counters[variable] = Counter { ..counter, is_step_whole: not is_fraction }
    }
  }

  runs = split_into_runs(events)
  for run in runs {
    edit seen = loops[run.id]
    seen.runs += 1
    if run.pass > 2 { seen.has_repeated = true }
    seen.even_counters.retain((id, counter) => {
      address = program.variables[id].base
      run.steps_evenly(address) and (counter.step is :constant(_) or run.moves_evenly(address))
    })

    for id, edit counter in seen.even_counters {
      steps = run.steps(program.variables[id].base)
      if steps.any(step => step.amount.floor_mod(1.0) != 0.0) { counter.is_step_whole = false }
    }

    for i, touch in run.touches {
      variable = program.sites[touch.access.site].variable
      if program.variables[variable].is_updated {
        seen.uses.get_or_insert(variable, []).push_unique(touch.access.site)
      }

      history = run.touches[..i].filter(other => other.cell == touch.cell)
      if read_or_set_site(program.variables[variable], touch, history) is some(site) {
        edit sharing = seen.sharing.get_or_insert(variable, Sharing {})
        sharing.read_or_set_site = sharing.read_or_set_site else site
      }

      for (kind, source) in sources(touch, history) {
        edit sharing = seen.sharing.get_or_insert(variable, Sharing {})
        if kind is :output and history.any(other => other.reads()) { sharing.is_read_within = true }

        edit sightings = sharing.sightings(kind)
        sightings.count += 1
        if sightings.nearest is some(best)
            and best.later.pass - best.earlier.pass <= touch.access.pass - source.access.pass {
          continue
        }

        sightings.nearest = Dependency {
          address: touch.cell.0,
          earlier: source.access,
          later: touch.access,
          run: seen.runs,
          first_index: run.first_index,
        }
      }
    }
  }

  for id, edit seen in loops {
    own_runs = runs.filter(run => run.id == id)
    reads = own_runs.flat_map(run => run.inputs())
    results = own_runs.flat_map(run => run.results(events))
    writes = results.sorted_by(((read_at, _)) => read_at).map(((_, write)) => write)
    for variable, edit sharing in seen.sharing {
      sharing.inputs = first_of(reads, program, variable)
      sharing.results = first_of(writes, program, variable)
    }
  }

  loops
}

fn first_of(touches: [Touch], program: Program, variable: VariableId) -> Crossings {
  own = touches.filter(touch => program.sites[touch.access.site].variable == variable)
  Crossings {
    plain: own.first_where(touch => not touch.adds())?.access.site,
    addition: own.first_where(touch => touch.adds())?.access.site,
  }
}

// Returns the reads of cells that the run hadn't yet written.
fn Run.inputs(self) -> List<Touch> {
  writes = @touches.filter(touch => touch.writes())
  @touches.filter(touch => {
    touch.reads() and not writes.any(write => write.cell == touch.cell and write.time < touch.time)
  })
}

// Returns each write whose value is read after the run, and when it first is.
fn Run.results(self, events: [Event]) -> List<(Size, Touch)> {
  @touches
    .filter(touch => touch.writes())
    .filter_map(write => { (try first_read_after(@end, write, events), write) })
}

fn first_read_after(end: Size, write: Touch, events: [Event]) -> Size? {
  for time in write.time + 1..events.size {
    match events[time] {
      :load(address, _) | :accumulate(address, _, _) if address == write.cell.0 and time > end =>
        return time
      :store(address, _) | :accumulate(address, _, _) if address == write.cell.0 => return none
      :declare(base, size) if base <= write.cell.0 < base + size => return none
      else => {}
    }
  }

  none
}

// Returns the accesses of earlier passes that this one depends on, from its cell's history in a
// run.
fn sources(touch: Touch, history: [Touch]) -> List<(DependencyKind, Touch)> {
  var found = List<(DependencyKind, Touch)>()
  pass = touch.access.pass
  if history.last_where(other => other.writes()) is some(last) and last.access.pass < pass {
    found.push(
      (
        if not touch.reads() {
          :output
        } else if touch.adds() and last.adds() {
          :sum
        } else {
          :flow
        },
        last,
      )
    )
  }

  // Reads see the value from before the loop until the first write, which may itself be a read.
  first_write = history.find_where(other => other.writes()) else history.size
  exposed =
    history.first_items(first_write + 1).filter(other => other.reads() and other.access.pass < pass)
  if touch.writes() and exposed.last() is some(last) and not (touch.adds() and last.adds()) {
    is_first = not history.any(other => other.writes() and other.access.pass > last.access.pass)
    if is_first { found.push((:anti, last)) }
  }

  found
}

fn read_or_set_site(variable: Variable, touch: Touch, history: [Touch]) -> SiteId? {
  if not touch.adds() {
    if variable.extents.is_empty() and variable.is_added_to { return touch.access.site }
    return if history.any(other => other.adds()) { touch.access.site } else { none }
  }

  plain = history.filter(other => not other.adds())
  (plain.last_where(other => other.writes()) else plain.last())?.access.site
}

fn Run.steps(self, address: Address) -> List<Touch> {
  @touches.filter(touch => touch.adds() and touch.cell.0 == address)
}

fn Run.steps_evenly(self, address: Address) -> Bool {
  steps = @steps(address)
  counts = List.filled_by(@pass, i => steps.count(step => step.access.pass == i + 1))
  counts[..@pass - 1].all(count => count == counts.max())
}

fn Run.moves_evenly(self, address: Address) -> Bool {
  steps = @steps(address)
  passes = List.filled_by(@pass, i => steps.filter(step => step.access.pass == i + 1))
  if steps.any(step => step.amount != steps[0].amount) and passes.any(gets_huge) { return false }
  stride = passes[0].sum(step => step.amount)
  passes[1..].all(pass => {
    moved = pass.sum(step => step.amount)
    moved == stride
      or (pass.size < passes[0].size and moved.abs() <= stride.abs() and not (moved * stride < 0.0))
  })
}

fn gets_huge(steps: [Touch]) -> Bool {
  any count in 1..=steps.size {
    steps[..count].sum(step => step.amount).abs() >= F64(1 << 53)
  }
}

fn split_into_runs(events: [Event]) -> List<Run> {
  var runs = List<Run>(), declarations = Map<Address, Int>()
  for time, event in events {
    match event {
      :enter_loop(id, first_index) => runs.push(Run { id, first_index })
      :next_pass => runs[innermost(runs)].pass += 1
      :leave_loop(_) => {
        edit run = runs[innermost(runs)]
        run.is_open = false
        run.end = time
      }
      :declare(base, size) => for address in base..base + size { declarations.increment(address) }
      :load(address, site) | :store(address, site) | :accumulate(address, site, _) => {
        cell = (address, declarations[address])
        for edit run in runs {
          if run.is_open {
            run.touches.push(Touch {
              cell,
              access: Access { kind: kind_of(event), site, pass: run.pass },
              time,
              amount: if event is :accumulate(_, _, amount) { amount } else { 0.0 },
            })
          }
        }
      }
    }
  }

  runs
}

fn innermost(runs: [Run]) -> Size {
  runs.find_last_where(run => run.is_open) else panic("no loop is open")
}

fn kind_of(access: Event) -> AccessKind {
  if access is :load(_, _) { :load } else if access is :store(_, _) { :store } else { :accumulate }
}
