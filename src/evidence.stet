// What was seen of each loop, before anything is concluded from it.
import ./code { Address, Counter, SiteId, VariableId }

pub table AccessKind | verb: Str {
  load               | "reads"
  store              | "writes"
  accumulate         | "adds to"
}

// Passes count from 1 in each run of a loop.
pub data Access { kind: AccessKind, site: SiteId, pass: Int }

// An addition is both a read and a write, but two additions only ever make a `sum`.
pub type DependencyKind =
  | flow    // A pass reads a value that an earlier pass wrote.
  | sum     // A pass adds to a value that an earlier pass added to.
  | anti    // A pass overwrites a cell whose value from before the loop an earlier pass read.
  | output  // A pass stores over a value that an earlier pass wrote.

// Two accesses to one cell, in different passes of one run of a loop.
pub data Dependency {
  address: Address,
  earlier: Access,
  later: Access,
  run: Int,
  first_index: Int?,
} where 1 <= earlier.pass < later.pass

pub fn Dependency.distance(self) -> Int { @later.pass - @earlier.pass }

// `nearest` is the first of those with the shortest distance.
pub data Sightings { count: Int = 0, nearest: Dependency? = none }

// Places in a loop at which a value crossed the edge of a run. Each is the first of its kind.
pub data Crossings { plain: SiteId? = none, addition: SiteId? = none }

// How the passes of one loop shared one variable.
pub data Sharing {
  flow: Sightings = Sightings {},
  sum: Sightings = Sightings {},
  anti: Sightings = Sightings {},
  output: Sightings = Sightings {},

  // A load or a store of a cell that the same run also adds to, or of a scalar that anything does.
  read_or_set_site: SiteId? = none,

  // Did a run read a cell that several passes wrote, before it was rewritten?
  is_read_within: Bool = false,

  // The reads, of any of its cells, of values from before the run.
  inputs: Crossings = Crossings {},

  // The writes, to any of its cells, whose values were read after the run.
  results: Crossings = Crossings {},
}

pub fn Sharing.input_site(self) -> SiteId? { @apart_from_sums(@inputs) }
pub fn Sharing.result_site(self) -> SiteId? { @apart_from_sums(@results) }

// A sum's totals are put together outside the passes, so they don't need a pass's copy.
fn Sharing.apart_from_sums(self, crossings: Crossings) -> SiteId? {
  if @has(:sum) { crossings.plain } else { crossings.plain else crossings.addition }
}

pub inline fn Sharing.sightings(self, kind: DependencyKind) -> edit Sightings {
  match kind {
    :flow => @flow
    :sum => @sum
    :anti => @anti
    :output => @output
  }
}

pub fn Sharing.has(self, kind: DependencyKind) -> Bool {
  // The verdict's rules use this too, so a slip in `sightings` would change them with the code.
  claim result == match kind {
    :flow => @flow.nearest is not none
    :sum => @sum.nearest is not none
    :anti => @anti.nearest is not none
    :output => @output.nearest is not none
  }

  @sightings(kind).nearest is not none
}

pub fn Sharing.is_shared(self) -> Bool {
  claim result == not every kind: DependencyKind { not @has(kind) }

  @has(:flow) or @has(:sum) or @has(:anti) or @has(:output)
}

// The sites that ran in a loop, once each, for each variable that some update in the model sets.
pub type Uses = Map<VariableId, List<SiteId>>

// This covers all the runs of a loop, from wherever its function was called.
pub data Evidence {
  runs: Int = 0,
  passes: Int = 0,
  has_repeated: Bool = false,  // Did any run finish two passes?
  steps: Int = 0,              // This includes inner loops and calls.
  saved_steps: Int = 0,        // What spreading every run across the cores would save.
  sharing: Map<VariableId, Sharing> = Map(),
  uses: Uses = Map(),

  // The loop's counters that all the finished passes of a run stepped equally often, in every run.
  // A pass that left the loop stepped them no more often than that. Those that step by a name
  // were also moved equally far, and never so far that an unequal step could be hidden.
  even_counters: Map<VariableId, Counter> = Map(),
}
