// Words the ranking for an engineer: a table of all the loops, and then what was found in each.
import scan { LineIndex }
import unicode
import ./code { Address, Counter, Program, SiteId, Tie, Variable, VariableId }
import ./evidence { Access, Dependency, DependencyKind, Sharing }
import ./gain { Cores, speedup }
import ./machine { Outcome }
import ./verdict { Assessment, Finding, Role }

pub data Report {
  program: Program,
  lines: LineIndex,
  outcome: Outcome,
  cores: Cores,
  ranking: List<Assessment>,
}

pub fn Report.render(self) -> Text {
  var sections: List<Text> = [@scope()]
  sections.push(if @ranking.is_empty() { "The model has no loops." } else { @summary() })
  for i, entry in @ranking { sections.push(@details(i + 1, entry)) }
  sections.join("\n\n")
}

fn Report.scope(self) -> Text {
  ending = if @outcome.is_finished { "" } else { ", which was stopped before its end" }
  """
    This evidence covers only this run of {counted(@outcome.steps, "step", "steps")}{ending}.
    Other inputs, sizes or branches may have dependencies that it didn't.
    """
}

fn Report.summary(self) -> Text {
  var rows: List<List<Text>> = [["rank", "loop", "at", "work", "gain", "verdict"]]
  for i, entry in @ranking {
    share = 100.0 * F64(entry.evidence.steps) / F64(@outcome.steps)
    gain = "{speedup(@outcome.steps, entry.evidence.saved_steps).to_fixed(2)}x"
    rows.push([
      "{i + 1}",
      @title(entry),
      @position(@program.loops[entry.id].at),
      "{share.to_fixed(1)}%",
      if entry.verdict.is_safe { "{gain} " } else { "({gain})" },
      @conclusion(entry),
    ])
  }

  cores = counted(@cores, "core", "cores")
  """
    {unicode.format_table(rows, [:right, :left, :left, :right, :right, :left])}
    Gain is how much the whole model could speed up, with that loop on {cores}.
    It's in parentheses if the loop isn't known to be safe. Work includes inner loops.
    """
}

fn Report.title(self, entry: Assessment) -> Text {
  if @program.loops[entry.id].index is some(index) { "for {index}" } else { "while" }
}

fn Report.conclusion(self, entry: Assessment) -> Text {
  obstacles = entry.findings.filter(found => found.role is :obstacle(_))
  if obstacles.is_empty() { return entry.verdict.words }
  names = obstacles.map(found => @program.variables[found.variable].name)
  "{entry.verdict.words} by {names.join(", ")}"
}

fn Report.details(self, rank: Int, entry: Assessment) -> Text {
  written = @program.loops[entry.id]
  passes = counted(entry.evidence.passes, "pass", "passes")
  runs = counted(entry.evidence.runs, "run", "runs")
  var lines: List<Text> = [
    "{rank}. {@title(entry)} at {@position(written.at)}: {entry.verdict.words} ({passes} in {runs})",
  ]

  if entry.verdict is :no_evidence { return lines[0] + "\n   No run finished two passes." }
  for found in entry.findings.sorted_by(one => (one.role is not :obstacle(_), one.variable)) {
    lines.append(@finding(found, entry))
  }

  if written.exit_at is some(at) {
    lines.push(
      "exit at {@position(at)}: a pass decides when the loop ends; find the end before spreading it"
    )
  }

  if written.prints {
    lines.push("print: passes can print; keep their lines in order")
  }

  lines.join("\n   ")
}

fn Report.finding(self, found: Finding, entry: Assessment) -> List<Text> {
  variable = @program.variables[found.variable]
  name = variable.name
  (totals, copies) = targets(variable, found.role)
  sum = "sum {name}: passes only add to {totals}; keep a total on each core"
  scratch = @scratch(name, copies, found.sharing)
  match found.role {
    :counter => counter_advice(name, entry.evidence.even_counters[found.variable])
    :sum => [sum]
    :scratch => scratch
    :sum_and_scratch => [sum] + scratch
    :reduction(kind) => [
      "{kind.name} {name}: passes only {kind.verb} {totals}; keep a {kind.name} on each core",
    ]
    :companion(leader, tie) => @companion(found, leader, tie)
    :obstacle(kind) => @obstacle(found, kind, @program.loops[entry.id].index)
  }
}

fn counter_advice(name: Str, counter: Counter) -> List<Text> {
  var lines: List<Text> = [
    "counter {name}: it moves equally in every pass; work it out from the pass's number",
  ]

  if not counter.is_step_whole {
    lines.push(
      "  its step isn't whole, so that can round differently; check any test or index that uses it"
    )
  }

  if counter.is_step_set {
    lines.push(
      "  its step is set during the loop; check that it would move equally with other data"
    )
  }

  lines
}

fn Report.companion(self, found: Finding, leader: VariableId, tie: Tie) -> List<Text> {
  name = @program.variables[found.variable].name
  goes_with = @program.variables[leader].name
  advice = "companion {name}: it goes with {goes_with}; on a tie, keep the {tie.name} pass's"
  updates = found.updating else panic("a companion has its leader's update")
  companion = @program.updates[updates.first].companions[found.variable]
  if not companion.reads_other_cell { return [advice] }
  [advice, "  it reads a cell that the test doesn't; check that the index is good in every pass"]
}

fn Report.scratch(self, name: Str, cells: Str, sharing: Sharing) -> List<Text> {
  advice = "scratch {name}: passes write {cells} before any read; give each a copy"
  if sharing.result_site() is not none { return [advice + ", and keep the last one written"] }
  if @outcome.is_finished { return [advice] }
  [advice, "  the model was stopped, so check whether it reads this after the loop"]
}

// Words the part of a variable that's a sum or a reduction, and the part that's scratch.
fn targets(variable: Variable, role: Role) -> (Text, Text) {
  if variable.extents.is_empty() { return ("it", "it") }
  if role is :sum_and_scratch { return ("some of its cells", "the other cells they use") }
  ("the cells they share", "the cells they share")
}

table explanation(kind: DependencyKind) -> Str {
  :flow   => "a pass reads what an earlier pass wrote"
  :sum    => "passes add to it in turn, and it's more than a sum"
  :anti   => "a pass overwrites what an earlier pass read"
  :output => "passes write the same cell, so their order decides its value"
}

fn Report.obstacle(self, found: Finding, kind: DependencyKind, index: Text?) -> List<Text> {
  variable = @program.variables[found.variable]
  sightings = found.sharing.sightings(kind)
  nearest = sightings.nearest else panic("an obstacle is of a kind that was seen")
  distance = counted(nearest.distance(), "pass", "passes")
  count = sightings.count.with_commas()
  var lines: List<Text> = [
    "obstacle {variable.name}: {explanation(kind)}",
    "  " + @citation(nearest, nearest.earlier, index),
    "  " + @citation(nearest, nearest.later, index),
    "  distance {distance}, in run {nearest.run.with_commas()}; the nearest of {count} seen",
  ]

  if @remark(found, kind) is some(remark) { lines.push("  " + remark) }
  if variable.extents.is_empty() and found.updating is some(miss) and miss.other_use is some(site) {
    place = @site_position(site)
    lines.push("  it isn't a {miss.kind.name}: the loop also uses it at {place}")
  }

  lines
}

// Says what keeps additions from being a sum, or writes from being scratch.
fn Report.remark(self, found: Finding, kind: DependencyKind) -> Text? {
  if kind is :sum and found.sharing.read_or_set_site is some(site) {
    return "the loop also reads or sets it at {@site_position(site)}"
  }

  // A scalar can be scratch though it's read afterward, since its last value can be kept.
  is_array = not @program.variables[found.variable].extents.is_empty()
  if kind is :output and is_array and found.sharing.result_site() is some(site) {
    return "it isn't scratch: what the loop writes at {@site_position(site)} is read afterward"
  }

  if kind is :output and found.sharing.input_site() is some(site) {
    return "it isn't scratch: a pass uses a value from before the loop at {@site_position(site)}"
  }

  none
}

fn Report.citation(self, dependency: Dependency, access: Access, index: Text?) -> Text {
  var pass = "pass {access.pass.with_commas()}"
  if index is some(name) and dependency.first_index is some(first) {
    pass.add(" ({name} = {first + access.pass - 1})")
  }

  site = @program.sites[access.site]
  cell = cell_name(@program.variables[site.variable], dependency.address)
  "{pass} {access.kind.verb} {cell} at {@position(site.at)}"
}

fn cell_name(variable: Variable, address: Address) -> Text {
  if variable.extents.is_empty() { return variable.name }
  var offset = address - variable.base, indexes = List<Text>()
  for extent in reverse variable.extents {
    indexes.push("{offset % extent}")
    offset /= extent
  }

  "{variable.name}[{indexes.reversed().join(", ")}]"
}

fn Report.site_position(self, site: SiteId) -> Text { @position(@program.sites[site].at) }

fn Report.position(self, at: Size) -> Text {
  position = @lines.position(at)
  "{position.line}:{position.column}"
}

fn counted(count: Int, one: Str, many: Str) -> Text {
  "{count.with_commas()} {if count == 1 { one } else { many }}"
}

expect cell_name(Variable { name: "a", base: 10, size: 24, extents: [2, 3, 4] }, 29) == "a[1, 1, 3]"
