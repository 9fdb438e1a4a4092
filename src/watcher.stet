// Follows a run of the machine, and gathers the evidence on every loop at once.
part contexts, crossings, shadow, sums, uses

import ./code { Address, LoopId, Program, SiteId, VariableId, max_loop_depth }
import ./counters { CounterTracker, FirstRecords }
import ./evidence { Access, AccessKind, Crossings, Dependency, DependencyKind, Evidence, Sharing }
import ./gain { Cores, could_save }
import ./machine { Observer }
import ./nest { Nest }
import ./pass_log { PassLog }
import ./schedule { Schedule }
import ./stamp { Stamp, Tick, is_addition, pack, site_of, tick_of, untouched }

type Run {
  id: LoopId,
  first_index: Int?,
  passes: PassLog,
  first_records: FirstRecords,  // Those of its possible counters, in the tracker.
  steps_at_entry: Int,
  steps_at_pass: Int,
}

// What an access at one site would otherwise have to look up. It only saves time.
type SiteCache {
  // These three are copied from the program.
  variable: VariableId,
  may_be_scalar_sum: Bool,  // Is the variable a scalar that something adds to?
  is_updated: Bool,         // Is it the target or a companion of any update?

  last_charge: LastCharge = LastCharge {},

  // Every open run that had begun by then is known to read or set the variable (sums.stet).
  read_or_set_run: Tick = 0,

  crossings: CrossingCache = CrossingCache {},  // See crossings.stet.
  uses: UseCache = UseCache {},                 // See uses.stet.
}

// The loop that a site last charged, and the slot of its Sharing. A site nearly always charges the
// same loop again, so this saves a hash lookup.
type LastCharge { id: LoopId? = none, slot: Size = 0 }

pub type Watcher {
  pub readonly cores: Cores,
  nest: Nest = Nest(),
  runs: List<Run> = [],       // One for each level of the nest.
  schedules: List<Schedule>,  // By level. They're reused, so a run doesn't allocate one.
  cells: List<Cell>,
  kept_reads: List<List<Stamp>> = List.filled(max_loop_depth, []),  // By level, and then address.
  loops: List<Evidence>,
  sharing: List<Sharing> = [],
  sharing_slots: Map<(LoopId, VariableId), Size> = Map(),
  crossings: Map<(LoopId, VariableId, Direction), Crossings> = Map(),
  listed_uses: ListedUses = ListedUses {},
  sites: List<SiteCache>,
  counters: CounterTracker,
  context: ContextId = outside_all_loops,
  contexts: List<Context> = [Context { outer: outside_all_loops, id: 0, depth: 0 }],
  context_ids: Map<(ContextId, LoopId), ContextId> = Map(),
}
  claim every seen in @loops { could_save(@cores, seen.steps, seen.saved_steps) }

  // A schedule has all the steps of its run's finished passes, and none from any other run.
  claim every level, schedule in @schedules {
    schedule.cores == @cores
      and if @runs.get(level) is some(run) {
        schedule.passes.sum() == run.steps_at_pass - run.steps_at_entry
      } else {
        schedule.passes == []
      }
  }

pub fn Watcher.new(program: Program, cores: Cores) -> Watcher {
  claim result.cores == cores

  Watcher {
    cores,
    schedules: List.filled(max_loop_depth, Schedule(cores)),
    cells: List.filled(program.memory_size, Cell {}),
    loops: program.loops.map(written => Evidence { even_counters: written.counters }),
    counters: CounterTracker(program.variables.size),
    sites: program.sites.map(site => {
      variable = program.variables[site.variable]
      may_be_scalar_sum = variable.is_added_to and variable.extents.is_empty()
      SiteCache { variable: site.variable, may_be_scalar_sum, is_updated: variable.is_updated }
    }),
  }
}

// Returns the evidence on each of the program's loops.
pub fn Watcher.evidence(self) -> List<Evidence> {
  claim result.size == @loops.size
  claim every seen in result { could_save(@cores, seen.steps, seen.saved_steps) }

  var loops = @loops
  for (id, variable), slot in @sharing_slots {
    loops[id].sharing[variable] = Sharing {
      ..@sharing[slot],
      inputs: @crossings.get((id, variable, :input)) else Crossings {},
      results: @crossings.get((id, variable, :result)) else Crossings {},
    }
  }

  loops
}

pub Watcher is Observer {
  fn enter_loop(edit self, id: LoopId, first_index: Int?, steps: Int) {
    @nest.enter()
    @runs.push(Run {
      id,
      first_index,
      passes: PassLog(@nest.now),
      first_records: @counters.start_run(@loops[id].even_counters),
      steps_at_entry: steps,
      steps_at_pass: steps,
    })

    @context = @inner_context(id)
    @loops[id].runs += 1
  }

  fn next_pass(edit self, steps: Int) {
    @nest.next_pass()
    edit run = @runs[@runs.size - 1]
    run.passes.next_pass(@nest.now)
    @schedules[@runs.size - 1].add_pass(steps - run.steps_at_pass)
    run.steps_at_pass = steps
    @counters.next_pass(run.first_records)
  }

  fn leave_loop(edit self, is_early: Bool, steps: Int) {
    @nest.leave()
    @context = @contexts[@context].outer
    run = @runs.pop() else panic("a loop is entered before it's left")
    last_pass = steps - run.steps_at_pass
    work = steps - run.steps_at_entry

    edit seen = @loops[run.id]
    seen.passes += run.passes.finished + Int(is_early and last_pass > 0)
    seen.has_repeated = seen.has_repeated or run.passes.finished >= 2
    seen.steps += work
    seen.saved_steps += work - @schedules[@runs.size].finish(last_pass)
    @counters.end_run(run.first_records, edit seen.even_counters)
  }

  fn declare(edit self, base: Address, size: u32) { @cells[base..base + size].fill(Cell {}) }

  fn load(edit self, address: Address, site: SiteId) {
    @check_use(site)
    @note_read(address, pack(@nest.now, site, false))
  }

  fn store(edit self, address: Address, site: SiteId) {
    @check_use(site)
    @note_write(address, pack(@nest.now, site, false))
  }

  fn accumulate(edit self, address: Address, site: SiteId, amount: F64) {
    @check_use(site)
    @counters.note_addition(@sites[site].variable, amount)
    access = pack(@nest.now, site, true)
    @note_read(address, access)
    @note_write(address, access)
  }
}

// Returns where to record how a loop uses the variable that a site accesses.
inline fn Watcher.sharing_slot(edit self, id: LoopId, site: SiteId) -> Size {
  if @sites[site].last_charge.id != id { @look_up_sharing(id, site) }
  @sites[site].last_charge.slot
}

fn Watcher.look_up_sharing(edit self, id: LoopId, site: SiteId) {
  variable = @sites[site].variable
  slot = @sharing_slots.get_or_insert((id, variable), @sharing.size)
  if slot == @sharing.size { @sharing.push(Sharing {}) }
  @sites[site].last_charge = LastCharge { id, slot }
}

// Charges the loop at `level` with a dependency of the present access on one in an earlier pass.
inline fn Watcher.charge(
  edit self,
  level: Size,
  kind: DependencyKind,
  address: Address,
  earlier: Stamp,
  later: Stamp,
) {
  slot = @sharing_slot(@runs[level].id, site_of(later))
  edit sightings = @sharing[slot].sightings(kind)
  sightings.count += 1
  if sightings.nearest is some(nearest) and nearest.distance() == 1 { return }

  run = @runs[level]
  found = Dependency {
    address,
    earlier: unpack(
      earlier,
      if kind is :anti { :load } else { :store },
      run.passes.pass_at(tick_of(earlier)),
    ),
    later: unpack(later, if kind is :flow { :load } else { :store }, run.passes.finished + 1),
    run: @loops[run.id].runs,
    first_index: run.first_index,
  }

  if sightings.nearest is some(nearest) and nearest.distance() <= found.distance() { return }
  sightings.nearest = found
}

// A stamp only says whether its access is an addition, so the caller says what else it could be.
fn unpack(access: Stamp, otherwise: AccessKind, pass: Int) -> Access {
  Access {
    kind: if is_addition(access) { :accumulate } else { otherwise },
    site: site_of(access),
    pass,
  }
}
