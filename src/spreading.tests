// Does to a loop what its report advises, shares its passes among cores, and then runs the cores
// from the last to the first.
import random
import ./audit { histories, is_shared, value_before }
import ./code { Reduction }
import ./interpreter { Cell, Flow, Interpreter, Loop, Run }
import ./printed_report { Entry, between }

// With a core each, the passes run backward.
pub type Spread = core_each | drawn(seed: u32)

type Counter { cell: Cell, start: F64, stride: F64 }
type Partial { cell: Cell, kind: Reduction, start: F64 }
type Companion { cell: Cell, leader: Cell, keeps_latest: Bool }

type Plan {
  counters: List<Counter> = [],
  totals: List<Cell> = [],
  partials: List<Partial> = [],
  companions: List<Companion> = [],
  scratch: List<Cell> = [],
  last_values: List<Cell> = [],
}

type Memory = Map<Cell, F64>

// What a companion holds as a pass starts. It needs some value, since a core's own maximum lets it
// run blocks that didn't run in order, and they may read it. Nothing that those set may be kept.
const unset = 1e300

// Returns how the last pass ended.
pub fn run_as_advised(
  edit interpreter: Interpreter,
  written: Loop,
  advice: Entry,
  spread: Spread,
) -> Flow {
  // A rehearsal stands in for the engineer, who has to find the loop's end and its strides.
  var rehearsal = interpreter.without_history()
  ending = rehearsal.run_in_order(written)
  run = rehearsal.runs[0]
  expect advice.has_exit or (written.check is :range(_, _, _) and ending is :test_failed)
  expect advice.prints or rehearsal.printed.is_empty()

  plan = make_plan(run, advice)
  var afterward: Memory = Map()
  for cell in plan.totals + plan.partials.map(partial => partial.cell) {
    afterward[cell] = interpreter.memory[cell]
  }

  first_seen = interpreter.seen.size
  var seen_by_pass = List.filled(run.passes, List<F64>())
  var left_by_pass: List<Memory> = List.filled(run.passes, Map())
  for passes in reverse share(run.passes, spread) {
    plan.prepare_core(edit interpreter.memory)
    for pass in passes {
      plan.prepare_pass(edit interpreter.memory, pass)
      flow = interpreter.run_pass(written, pass)
      expect flow == if pass == run.passes { ending } else { :onward }
      seen_by_pass[pass - 1] = interpreter.seen.split_off(first_seen)
      left_by_pass[pass - 1] = interpreter.memory
    }

    plan.collect_core(interpreter.memory, edit afterward)
  }

  plan.collect_passes(left_by_pass, edit afterward)
  for seen in seen_by_pass { interpreter.seen.extend(seen) }
  for cell in plan.scratch { _ = interpreter.memory.swap_remove(cell) }
  for companion in plan.companions { interpreter.memory[companion.cell] = unset }
  for cell, value in afterward { interpreter.memory[cell] = value }
  ending
}

// Returns each core's passes, in order.
fn share(passes: Int, spread: Spread) -> List<List<Int>> {
  :drawn(seed) = spread else return List.filled_by(passes, i => [i + 1])
  var rng = random.new(seed)
  var cores = List.filled(2 + rng.below(3), List<Int>())
  for pass in 1..=passes { cores[rng.below(cores.size)].push(pass) }
  cores
}

fn make_plan(run: Run, advice: Entry) -> Plan {
  var plan = Plan {}
  for cell, history in histories(run) {
    scratch = advice.item("scratch", cell.name)
    is_total = cell.indexes.is_empty()
      or if scratch is none { is_shared(history) } else { not history[0].writes }
    if advice.lists("counter", cell.name) {
      start = value_before(history, 1)
      plan.counters.push(Counter { cell, start, stride: value_before(history, 2) - start })
    } else if advice.lists("sum", cell.name) and is_total {
      plan.totals.push(cell)
    } else if advice.reduction(cell.name) is some(kind) {
      start = if kind is :product { 1.0 } else { value_before(history, 1) }
      plan.partials.push(Partial { cell, kind, start })
    } else if advice.item("companion", cell.name) is some(item) {
      name = between(item.words, "it goes with ", ";")
      leader = run.touches.first_where(touch => touch.cell.name == name) else panic("it's unused")
      plan.companions.push(Companion {
        cell,
        leader: Cell { ..leader.cell, indexes: cell.indexes },
        keeps_latest: item.words.ends_with("keep the latest pass's"),
      })
    } else if scratch is some(item) {
      plan.scratch.push(cell)
      if item.words.ends_with("keep the last one written") {
        expect cell.indexes.is_empty()
        plan.last_values.push(cell)
      }
    }
  }

  plan
}

fn Plan.prepare_core(self, edit memory: Memory) {
  for cell in @totals { memory[cell] = 0.0 }
  for partial in @partials { memory[partial.cell] = partial.start }
}

// A pass's scratch starts with no value, so that reading it too soon fails the test.
fn Plan.prepare_pass(self, edit memory: Memory, pass: Int) {
  for counter in @counters {
    memory[counter.cell] = counter.start + F64(pass - 1) * counter.stride
  }

  for cell in @scratch { _ = memory.swap_remove(cell) }
  for companion in @companions { memory[companion.cell] = unset }
}

fn Plan.collect_core(self, memory: Memory, edit afterward: Memory) {
  for cell in @totals { afterward[cell] += memory[cell] }
  for partial in @partials {
    cell = partial.cell
    afterward[cell] = combine(partial.kind, afterward[cell], memory[cell])
  }
}

// This comes after the cores have been collected, so each maximum and minimum is known.
fn Plan.collect_passes(self, left_by_pass: [Memory], edit afterward: Memory) {
  for memory in left_by_pass {
    for cell in @counters.map(counter => counter.cell) + @last_values {
      if memory.get(cell) is some(value) { afterward[cell] = value }
    }

    for companion in @companions {
      value = memory[companion.cell]
      if value == unset or memory[companion.leader] != afterward[companion.leader] { continue }
      if companion.keeps_latest or not afterward.has(companion.cell) {
        afterward[companion.cell] = value
      }
    }
  }
}

fn combine(kind: Reduction, x: F64, y: F64) -> F64 {
  match kind {
    :maximum => max(x, y)
    :minimum => min(x, y)
    :product => x * y
  }
}
