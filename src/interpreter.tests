// The slow and obvious way to run a model, straight from its syntax. It shares only the parser and
// the arithmetic with the scout. It has no addresses, and knows nothing of sums or counters: to it,
// `s += 1` is a read and a write like any others.
import ./arithmetic { Binary, Unary, whole }
import ./parser
import ./printed_report { Entry }
import ./spreading { Spread, run_as_advised }
import ./syntax { Call, Expression, Name, Reference, Statement }

// `born` is the number of declarations that had run before this cell's.
pub data Cell { name: Text, born: Int, indexes: List<Int> }

// `value` is what was read or written.
pub data Touch { cell: Cell, at: Size, writes: Bool, value: F64, pass: Int }

// The last of its `passes` is the one that left the loop, even if that was only a test that failed.
pub data Run {
  at: Size,
  first_index: Int?,
  passes: Int = 1,
  is_cut_short: Bool = false,
  touches: List<Touch> = [],
}

pub type LoopTest = range(index: Text, first: Int, end: Int) | condition(Expression)
pub data Loop { at: Size, check: LoopTest, body: [Statement] }
pub type Flow = onward | test_failed | leave_loop | leave_function(F64?)

type Meaning = value(F64) | variable(born: Int)
type Function { parameters: List<Name>, body: List<Statement> }

pub type Interpreter {
  names: Map<Text, Meaning> = Map(),
  functions: Map<Text, Frozen<Function>> = Map(),
  open_runs: List<Size> = [],
  advice: Entry? = none,
  spread: Spread = :core_each,
  declarations: Int = 0,
  pub readonly runs: List<Run> = [],
  pub readonly printed: List<Text> = [],
  pub seen: List<F64> = [],  // Every value that was printed, or named by a `let`.
  pub memory: Map<Cell, F64> = Map(),
}

// The model has to be free of mistakes. With a report's entry, that loop is run as it advises.
pub fn interpret(source: Str, advice: Entry? = none, spread: Spread = :core_each) -> Interpreter {
  var interpreter = Interpreter { advice, spread }
  _ = interpreter.block(parser.parse(source))
  interpreter
}

pub fn Interpreter.without_history(self) -> Interpreter {
  Interpreter { names: @names, functions: @functions, declarations: @declarations, memory: @memory }
}

// No name hides another, so a block's names needn't be forgotten.
fn Interpreter.block(edit self, statements: [Statement]) -> Flow {
  for statement in statements {
    flow = @statement(statement)
    if flow is not :onward { return flow }
  }

  :onward
}

fn Interpreter.statement(edit self, statement: Statement) -> Flow {
  at = statement.at
  match statement.action {
    :constant(name, formula) | :value(name, formula) => {
      value = @look_at(formula)
      @names[name.text] = :value(value)
    }
    :variable(name, sizes, initial) => {
      extents = sizes.map(size => @whole(size))
      value = @value(initial)
      @declare(name.text, extents, value)
    }
    :function(name, parameters, body) =>
      @functions[name.text] = Frozen.of(Function { parameters, body })
    :assign(target, formula) => {
      cell = @cell(target)
      value = @value(formula)
      @write(cell, target.name.at, value)
    }
    :compound_assign(target, change) => {
      cell = @cell(target)
      operand = @value(change.operand)
      before = @read(cell, target.name.at)
      @write(cell, target.name.at, change.operator.apply(before, operand))
    }
    :call(call) => _ = @call(call)
    :choose(branches, otherwise) => {
      for branch in branches {
        if @holds(branch.condition) { return @block(branch.body) }
      }

      return @block(otherwise else [])
    }
    :for_loop(index, from, to, body) => {
      first = @whole(from)
      end = @whole(to)
      return @run_loop(Loop { at, check: :range(index.text, first, end), body })
    }
    :while_loop(branch) =>
      return @run_loop(Loop { at, check: :condition(branch.condition), body: branch.body })
    :leave_loop => return :leave_loop
    :leave_function(answer) => return :leave_function(answer.map(formula => @value(formula)))
    :print(items) => {
      words: List<Text> = items.map(item => match item {
        :label(label) => label
        :value(formula) => "{@look_at(formula)}"
      })

      @printed.push(words.join(" "))
    }
  }

  :onward
}

fn Interpreter.run_loop(edit self, written: Loop) -> Flow {
  ending = if @advice is some(advice) and advice.at == written.at {
    run_as_advised(edit self, written, advice, @spread)
  } else {
    @run_in_order(written)
  }

  if ending is :leave_function(_) { ending } else { :onward }
}

// Returns how the last pass ended.
pub fn Interpreter.run_in_order(edit self, written: Loop) -> Flow {
  slot = @runs.size
  first_index: Int? = if written.check is :range(_, first, _) { first } else { none }
  @runs.push(Run { at: written.at, first_index })
  @open_runs.push(slot)
  loop {
    flow = @run_pass(written, @runs[slot].passes)
    if flow is not :onward {
      @runs[slot].is_cut_short = flow is not :test_failed
      _ = @open_runs.pop()
      return flow
    }

    @runs[slot].passes += 1
  }
}

pub fn Interpreter.run_pass(edit self, written: Loop, pass: Int) -> Flow {
  goes_on = match written.check {
    :range(index, first, end) => {
      @names[index] = :value(F64(first + pass - 1))
      first + pass <= end
    }
    :condition(condition) => @holds(condition)
  }

  if goes_on { @block(written.body) } else { :test_failed }
}

fn Interpreter.value(edit self, formula: Expression) -> F64 {
  match formula {
    :number(number) => number
    :reference(reference) => {
      if @names[reference.name.text] is :value(value) { return value }
      cell = @cell(reference)
      @read(cell, reference.name.at)
    }
    :call(call) => @call(call) else panic("the function returned no value")
    :unary(operator, operand) => operator.apply(@value(operand))
    :chain(first, links) => {
      var total = @value(first)
      for link in links { total = link.operator.apply(total, @value(link.operand)) }
      total
    }
    :all_of(parts) => F64(Int(parts.all(condition => @holds(condition))))
    :any_of(parts) => F64(Int(parts.any(condition => @holds(condition))))
  }
}

fn Interpreter.look_at(edit self, formula: Expression) -> F64 {
  value = @value(formula)
  @seen.push(value)
  value
}

fn Interpreter.holds(edit self, condition: Expression) -> Bool { @value(condition) != 0.0 }

fn Interpreter.whole(edit self, formula: Expression) -> Int {
  whole(@value(formula)) else panic("expected a whole number")
}

fn Interpreter.call(edit self, call: Call) -> F64? {
  name = call.name.text
  arguments = call.arguments.map(argument => @value(argument))
  function = @functions.get(name) else {
    if Unary.from_name(name) is some(operator) { return operator.apply(arguments[0]) }
    return (try Binary.from_name(name)).apply(arguments[0], arguments[1])
  }

  callers_names = @names
  for i, parameter in function.parameters { @names[parameter.text] = :value(arguments[i]) }
  flow = @block(function.body)
  @names = callers_names
  if flow is :leave_function(answer) { answer } else { none }
}

fn Interpreter.declare(edit self, name: Str, extents: [Int], initial: F64) {
  var all_indexes: List<List<Int>> = [[]]
  for extent in extents {
    all_indexes = all_indexes.flat_map(outer => List.filled_by(extent, i => outer + [i]))
  }

  for indexes in all_indexes {
    @memory[Cell { name, born: @declarations, indexes }] = initial
  }

  @names[name] = :variable(@declarations)
  @declarations += 1
}

fn Interpreter.cell(edit self, reference: Reference) -> Cell {
  name = reference.name.text
  :variable(born) = @names[name] else panic("expected a variable")
  Cell { name, born, indexes: reference.indexes.map(index => @whole(index)) }
}

fn Interpreter.read(edit self, cell: Cell, at: Size) -> F64 {
  value = @memory.get(cell) else panic("a cell that has no value was read")
  @note(Touch { cell, at, writes: false, value, pass: 0 })
  value
}

fn Interpreter.write(edit self, cell: Cell, at: Size, value: F64) {
  @memory[cell] = value
  @note(Touch { cell, at, writes: true, value, pass: 0 })
}

fn Interpreter.note(edit self, touch: Touch) {
  for slot in @open_runs {
    edit run = @runs[slot]
    run.touches.push(Touch { ..touch, pass: run.passes })
  }
}
