// Holds what a report says about a loop up against what the plain interpreter saw of its runs.
import ./interpreter { Cell, Run, Touch, interpret }
import ./printed_report { Entry, Item, after, between, number, offset_of }

pub fn audit_report(source: Str, entries: [Entry]) {
  runs = interpret(source).runs
  expect entries.size == source.count("for ") + source.count("while ")
  for entry in entries { audit(source, entry, runs.filter(run => run.at == entry.at)) }
}

fn audit(source: Str, entry: Entry, runs: [Run]) {
  expect entry.runs == runs.size
  expect entry.passes == runs.sum(run => run.passes - Int(not run.is_cut_short))
  if entry.verdict != "blocked" { expect entry.is_safe() == runs.any(run => run.passes > 2) }

  // A loop with no evidence gets no advice.
  shared: List<Text> = if entry.verdict == "no evidence" { [] } else { runs.flat_map(shared_names) }
  expect Set.of(entry.items.map(item => item.name)) == Set.of(shared)
  for item in entry.items {
    if item.role == "obstacle" { audit_obstacle(source, entry, item, runs) }
  }

  for run in runs {
    for cell, history in histories(run) { audit_roles(entry, run, cell, history) }
  }
}

// Returns each cell's touches, in order.
pub fn histories(run: Run) -> Map<Cell, List<Touch>> { run.touches.group_by(touch => touch.cell) }

pub fn shared_names(run: Run) -> List<Text> {
  histories(run).filter_map((cell, history) => if is_shared(history) { cell.name } else { none })
}

// A cell is shared if two passes touch it, and either of them writes it.
pub fn is_shared(history: [Touch]) -> Bool {
  history.any(touch => touch.writes) and history.any(touch => touch.pass != history[0].pass)
}

fn audit_roles(entry: Entry, run: Run, cell: Cell, history: [Touch]) {
  name = cell.name
  if entry.lists("counter", name) { expect follows_pass_number(history, run.passes) }
  if entry.lists("product", name) { expect is_read_write_pairs(history) }
  if entry.lists("maximum", name) { expect only_moves(history, (from, to) => from <= to) }
  if entry.lists("minimum", name) { expect only_moves(history, (from, to) => from >= to) }

  // What's said of a scalar goes for every run, even one whose passes don't share it.
  if cell.indexes.is_empty() {
    expect entry.items.count(item => item.name == name) <= 1
    if entry.lists("sum", name) { expect is_read_write_pairs(history) }
  }

  match (entry.lists("sum", name), entry.lists("scratch", name)) {
    (true, true) => expect is_read_write_pairs(history) or is_written_first(history)
    (true, false) => expect is_read_write_pairs(history) or not is_shared(history)
    (false, true) => expect is_written_first(history)
    (false, false) => {}
  }
}

// This goes by the values that the cell held. The last pass may stop short of a whole stride.
pub fn follows_pass_number(history: [Touch], passes: Int) -> Bool {
  moves = List.filled_by(passes, i => value_before(history, i + 2) - value_before(history, i + 1))
  stride = moves[0]
  not history[0].writes
    and moves[..passes - 1].all(move => move == stride)
    and min(stride, 0.0) <= moves[passes - 1] <= max(stride, 0.0)
}

// The history has to begin with a read.
pub fn value_before(history: [Touch], pass: Int) -> F64 {
  history.last_where(touch => touch.pass < pass)?.value else history[0].value
}

// A pair is a read and then a write in one pass. Any other read is a pass looking at the value.
fn is_read_write_pairs(history: [Touch]) -> Bool {
  history.chunks(2).all(pair => {
    pair is [first, second] and not first.writes and second.writes and first.pass == second.pass
  })
}

// An `if` may read the cell and leave it alone, but each write has to follow a read in its pass.
fn only_moves(history: [Touch], is_allowed: fn(F64, F64) -> Bool) -> Bool {
  history.chunks_by(touch => touch.pass).all(pass => {
    not pass[0].writes and every i in 1..pass.size {
      not (pass[i - 1].writes and pass[i].writes) and is_allowed(pass[i - 1].value, pass[i].value)
    }
  })
}

fn is_written_first(history: [Touch]) -> Bool {
  history.chunks_by(touch => touch.pass).all(pass => pass[0].writes)
}

type Citation { pass: Int, verb: Text, indexes: List<Int>, at: Size }

fn audit_obstacle(source: Str, entry: Entry, item: Item, runs: [Run]) {
  summary = item.details[2]
  run = runs[number(between(summary, "in run ", ";")) - 1]
  earlier = read_citation(source, entry, run, item.name, item.details[0])
  later = read_citation(source, entry, run, item.name, item.details[1])
  expect 0 < later.pass - earlier.pass == number(between(summary, "distance ", " pass"))
  expect can_explain(item.words, earlier.verb, later.verb)
  expect histories(run).any((cell, history) => {
    cell.name == item.name and earlier.is_in(history) and later.is_in(history)
  })

  for other_run in runs {
    for cell, history in histories(other_run) {
      if cell.name != item.name { continue }
      expect distances(item.words, history).all(distance => distance >= later.pass - earlier.pass)
    }
  }

  // A closing remark has to point at a use of the same variable, in this loop.
  for remark in item.details[3..] {
    at = offset_of(source, between(remark, " at ", " "))
    expect runs.any(
      one => one.touches.any(touch => touch.at == at and touch.cell.name == item.name)
    )
  }

  if item.words.starts_with("passes write the same cell") {
    audit_reason(source, item, later.indexes.is_empty(), runs)
  }
}

// Only a value from before the loop keeps a scalar from being scratch. Where that's the reason for
// any variable, some run has to read a cell at that place before it has written it.
fn audit_reason(source: Str, item: Item, is_scalar: Bool, runs: [Run]) {
  reasons = item.details.filter(line => line.starts_with("it isn't scratch: "))
  inputs = reasons.filter(line => line.contains("a pass uses a value from before the loop at "))
  if is_scalar { expect reasons == inputs and inputs.size == 1 }
  for line in inputs {
    at = offset_of(source, after(line, " at "))
    expect runs.any(run => histories(run).any((_, history) => {
      first_write = history.find_where(touch => touch.writes) else history.size
      history[..first_write].any(touch => touch.at == at)
    }))
  }
}

// Returns how many passes apart each pair of touches is that an obstacle's words describe.
fn distances(words: Str, history: [Touch]) -> List<Int> {
  var found = List<Int>()
  for j, later in history {
    for i, earlier in history[..j] {
      if earlier.pass < later.pass and is_described(words, history, i, j) {
        found.push(later.pass - earlier.pass)
      }
    }
  }

  found
}

// Two additions are only ever a sum, so the other kinds leave out what could be two additions.
fn is_described(words: Str, history: [Touch], earlier: Size, later: Size) -> Bool {
  is_handed_on =
    not history[later].writes and history[..later].find_last_where(touch => touch.writes) == earlier
  is_overwritten = history[later].writes and not is_read_write_pairs(history)
  match words {
    "passes add to it in turn, and it's more than a sum" => is_handed_on
    "a pass reads what an earlier pass wrote" =>
      is_handed_on and not is_read_write_pairs(history[later..].first_items(2))
    "a pass overwrites what an earlier pass read" =>
      is_overwritten and not history[..=earlier].any(touch => touch.writes)
    else => is_overwritten and history[earlier].writes
  }
}

// Reads a line such as `pass 2 (i = 3) reads a[2, 0] at 5:21`, and checks the index's value.
fn read_citation(source: Str, entry: Entry, run: Run, name: Str, line: Str) -> Citation {
  pass = number(between(line, "pass ", " "))
  var opening = "pass {pass} "
  if run.first_index is some(first) {
    index = between(source[entry.at..], "for ", " ")
    expect entry.index == index
    opening.add("({index} = {first + pass - 1}) ")
  }

  expect line.starts_with(opening)
  verb = between(line, opening, if line.has('[') { " {name}[" } else { " {name} at " })
  indexes: List<Int> = if line.has('[') {
    between(line, "[", "]").split_text(", ").map(number)
  } else {
    []
  }

  Citation { pass, verb, indexes, at: offset_of(source, after(line, " at ")) }
}

fn Citation.is_in(self, history: [Touch]) -> Bool {
  own = history.filter(touch => touch.pass == @pass and touch.cell.indexes == @indexes)
  last = own.find_last_where(touch => touch.at == @at and touch.writes == (@verb != "reads"))
  last is some(i) and (@verb != "adds to" or own[..i].any(touch => not touch.writes))
}

// An addition both reads and writes.
table can_explain(words: Str, earlier: Str, later: Str) -> Bool {
  "a pass reads what an earlier pass wrote" | "writes" or "adds to" | "reads"                       => true
  "a pass reads what an earlier pass wrote" | "writes"              | "adds to"                     => true
  "passes add to it in turn, and it's more than a sum" | "adds to"  | "adds to"                     => true
  "a pass overwrites what an earlier pass read" | "reads"           | "writes" or "adds to"         => true
  "a pass overwrites what an earlier pass read" | "adds to"         | "writes"                      => true
  "passes write the same cell, so their order decides its value" | "writes" or "adds to" | "writes" => true
  _                                         | _                     | _                             => false
}
