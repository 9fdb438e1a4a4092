// Loops and functions. A function can only call those above it, so there's no recursion, and the
// depth to which loops nest is known before the model runs.
part of compiler

type OpenLoop {
  id: LoopId,
  start: Label,
  first_write: Size,
  prints_before: Int,
  breaks: List<Label> = [],
}

type Function {
  entry: Label,
  parameters: List<Register>,
  answer: Register?,  // This is none unless every path returns a value.
  loop_depth: Int,
  writes: List<Write>,  // These two leave out its own variables, which no caller can see.
  reads: List<VariableId>,
  prints: Bool,
}

fn Compiler.for_loop(
  edit self,
  at: Size,
  name: Name,
  from: Expression,
  to: Expression,
  body: [Statement],
) {
  first = @expression(from)
  end = @expression(to)
  index = @new_register()
  @emit(:move(index, first))
  id = @open_loop(Loop { at, index: name.text })
  start = @reserve()

  outer_names = @scope.size()
  @scope.define(name, :value(index))
  @block(body)
  @scope.truncate(outer_names)

  @emit(:repeat_for(index, end, start + 1))
  @fill(start, :start_for(id, index, end, @here()))
  @close_loop()
}

fn Compiler.while_loop(edit self, at: Size, branch: Branch) {
  id = @open_loop(Loop { at, exit_at: at })
  @emit(:start_while(id))
  top = @here()
  condition = @expression(branch.condition)
  exit = @reserve()
  @block(branch.body)
  @emit(:repeat_while(top))
  @fill(exit, :jump_unless(condition, @here()))
  @close_loop()
}

fn Compiler.open_loop(edit self, take described: Loop) -> LoopId {
  @nest(1, described.at)
  id = LoopId(@program.loops.size)
  @program.loops.push(described)
  @open_loops.push(OpenLoop {
    id,
    start: @here(),
    first_write: @writes.size,
    prints_before: @prints,
  })

  id
}

fn Compiler.close_loop(edit self) {
  closed = @open_loops.pop() else panic("each loop is opened before it's closed")
  @program.loops[closed.id].counters = @counters(closed)
  @program.loops[closed.id].prints = @prints > closed.prints_before
  @emit(:leave_loop(false))
  for jump in closed.breaks { @fill(jump, :jump(@here())) }
}

// Notes that `more` levels of loops run inside the ones that are open.
fn Compiler.nest(edit self, more: Int, at: Size) {
  @loop_depth = max(@loop_depth, @open_loops.size + more)
  if @loop_depth > max_loop_depth {
    fail Mistake {
      at,
      message: "loops can only nest {max_loop_depth} deep, counting those in calls",
    }
  }
}

fn Compiler.leave_loop(edit self, at: Size) {
  id = @open_loops.last()?.id else fail Mistake { at, message: "`break` isn't in a loop" }
  @leave_early(id, at)
  jump = @reserve()
  @open_loops[@open_loops.size - 1].breaks.push(jump)
}

fn Compiler.leave_early(edit self, id: LoopId, at: Size) {
  edit exit_at = @program.loops[id].exit_at
  if exit_at is none { exit_at = at }
  @emit(:leave_loop(true))
}

fn Compiler.define_function(edit self, name: Name, names: [Name], body: [Statement]) {
  if @block_depth > 0 { fail about(name, "has to be declared at the top level") }
  if built_in(name.text) is not none { fail about(name, "is built in") }
  skip = @reserve()
  answer = @new_register()
  @answer = answer
  @loop_depth = 0
  @reads = Map()  // No loop is open, so the earlier ones aren't needed.
  first_write = @writes.size
  first_local = @program.variables.size
  prints_before = @prints

  outer_names = @scope.size()
  parameters = names.map(_ => @new_register())
  for i, parameter in names { @scope.define(parameter, :value(parameters[i])) }
  @block(body)
  @scope.truncate(outer_names)

  @emit(:leave_function)
  @fill(skip, :jump(@here()))
  @answer = none
  @scope.define(name, :function(Function {
    entry: skip + 1,
    parameters,
    answer: if always_returns_value(body) and not has_bare_return(body) { answer } else { none },
    loop_depth: @loop_depth,
    writes: summarize(@writes[first_write..])
      .map((variable, step) => Write { variable, step })
      .filter(write => write.variable < first_local),
    reads: @reads.keys().filter(variable => variable < first_local),
    prints: @prints > prints_before,
  }))
}

fn always_returns_value(body: [Statement]) -> Bool {
  body.any(statement => match statement.action {
    :leave_function(value) => value is not none
    :choose(branches, otherwise) => {
      branches.all(branch => always_returns_value(branch.body))
        and always_returns_value(otherwise else [])
    }
    else => false
  })
}

fn has_bare_return(body: [Statement]) -> Bool {
  body.any(statement => match statement.action {
    :leave_function(value) => value is none
    :choose(branches, otherwise) => {
      branches.any(branch => has_bare_return(branch.body)) or has_bare_return(otherwise else [])
    }
    :for_loop(_, _, _, inner) => has_bare_return(inner)
    :while_loop(branch) => has_bare_return(branch.body)
    else => false
  })
}

fn Compiler.leave_function(edit self, at: Size, value: Expression?) {
  answer = @answer else fail Mistake { at, message: "`return` isn't in a function" }
  if value is some(expression) {
    register = @expression(expression)
    @emit(:move(answer, register))
  }

  for open in reverse copy @open_loops { @leave_early(open.id, at) }
  @emit(:leave_function)
}

// Returns the register that holds the answer until the function is next called.
fn Compiler.call(edit self, call: Call) -> Register? {
  :function(function) = @scope.meaning(call.name) else fail about(call.name, "isn't a function")
  @nest(function.loop_depth, call.name.at)

  // An argument may call the same function, so none is passed until all are worked out.
  for i, argument in @arguments(call, function.parameters.size) {
    @emit(:move(function.parameters[i], argument))
  }

  for variable in function.reads { @reads[variable] = @here() }
  @emit(:call(function.entry))
  @writes.extend(function.writes)
  @prints += Int(function.prints)
  function.answer
}
