// Does to a loop what its report advises, and then runs its passes from the last to the first.
import ./audit { histories, is_shared, value_before }
import ./code { Reduction }
import ./interpreter { Cell, Flow, Interpreter, Loop, Run }
import ./printed_report { Entry }

type Counter { cell: Cell, start: F64, stride: F64 }
type Partial { cell: Cell, kind: Reduction, start: F64 }

type Plan {
  counters: List<Counter> = [],
  totals: List<Cell> = [],
  partials: List<Partial> = [],
  scratch: List<Cell> = [],
  last_values: List<Cell> = [],
}

// Returns how the last pass ended.
pub fn run_as_advised(edit interpreter: Interpreter, written: Loop, advice: Entry) -> Flow {
  // A rehearsal stands in for the engineer, who has to find the loop's end and its strides.
  var rehearsal = interpreter.without_history()
  ending = rehearsal.run_in_order(written)
  run = rehearsal.runs[0]
  expect advice.has_exit or (written.check is :range(_, _, _) and ending is :test_failed)
  expect advice.prints or rehearsal.printed.is_empty()

  plan = make_plan(run, advice)
  var afterward = Map<Cell, F64>()
  for cell in plan.totals + plan.partials.map(partial => partial.cell) {
    afterward[cell] = interpreter.memory[cell]
  }

  first_seen = interpreter.seen.size
  for pass in reverse 1..=run.passes {
    later_passes_saw = interpreter.seen.split_off(first_seen)
    plan.prepare(edit interpreter.memory, pass)
    flow = interpreter.run_pass(written, pass)
    expect flow == if pass == run.passes { ending } else { :onward }
    plan.collect(interpreter.memory, edit afterward)
    interpreter.seen.append(later_passes_saw)
  }

  for cell in plan.scratch { _ = interpreter.memory.swap_remove(cell) }
  for cell, value in afterward { interpreter.memory[cell] = value }
  ending
}

fn make_plan(run: Run, advice: Entry) -> Plan {
  var plan = Plan {}
  for cell, history in histories(run) {
    scratch = advice.items.first_where(item => item.role == "scratch" and item.name == cell.name)
    is_total = cell.indexes.is_empty()
      or if scratch is none { is_shared(history) } else { not history[0].writes }
    if advice.lists("counter", cell.name) {
      start = value_before(history, 1)
      plan.counters.push(Counter { cell, start, stride: value_before(history, 2) - start })
    } else if advice.lists("sum", cell.name) and is_total {
      plan.totals.push(cell)
    } else if advice.reduction(cell.name) is some(kind) {
      start = if kind is :product { 1.0 } else { value_before(history, 1) }
      plan.partials.push(Partial { cell, kind, start })
    } else if scratch is some(item) {
      plan.scratch.push(cell)
      if item.words.ends_with("keep the last one written") {
        expect cell.indexes.is_empty()
        plan.last_values.push(cell)
      }
    }
  }

  plan
}

// A pass's scratch starts with no value, so that reading it too soon fails the test.
fn Plan.prepare(self, edit memory: Map<Cell, F64>, pass: Int) {
  for counter in @counters {
    memory[counter.cell] = counter.start + F64(pass - 1) * counter.stride
  }

  for cell in @totals { memory[cell] = 0.0 }
  for partial in @partials { memory[partial.cell] = partial.start }
  for cell in @scratch { _ = memory.swap_remove(cell) }
}

// The passes run backward, so the first value that's collected is the loop's last.
fn Plan.collect(self, memory: Map<Cell, F64>, edit afterward: Map<Cell, F64>) {
  for cell in @totals { afterward[cell] += memory[cell] }
  for partial in @partials {
    cell = partial.cell
    afterward[cell] = combine(partial.kind, afterward[cell], memory[cell])
  }

  for cell in @counters.map(counter => counter.cell) + @last_values {
    if memory.get(cell) is some(value) and not afterward.has(cell) { afterward[cell] = value }
  }
}

fn combine(kind: Reduction, x: F64, y: F64) -> F64 {
  match kind {
    :maximum => max(x, y)
    :minimum => min(x, y)
    :product => x * y
  }
}
