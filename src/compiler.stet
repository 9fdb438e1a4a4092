// Turns a model's source into a program for the machine. It doesn't optimize accesses away, since
// that could hide a dependency.
part assignments, control, expressions, scope, updates

import ./arithmetic { Binary, Unary, is_whole, whole }
import ./cell_set { CellSet }
import ./code {
  Companion, Counter, IndexPair, Instruction, Label, Loop, LoopId, NameId, Place, Printed, Program,
  Reduction, Register, Site, SiteId, Step, Tie, Update, Variable, VariableId, max_loop_depth,
  max_sites,
}
import ./parser
import ./syntax {
  Branch, Call, Expression, Link, Mistake, Name, PrintItem, Reference, Statement, are_alike,
}

type Compiler {
  program: Program = Program {},
  constants: Set<Register> = Set(),  // The registers that no instruction writes.
  scope: Scope = Scope {},
  block_depth: Int = 0,
  writes: List<Write> = [],  // All that the code so far can write, by itself or in its calls.
  prints: Int = 0,  // How many statements and calls so far can print.
  reads: Map<VariableId, Label> = Map(),  // The last load or call that can read each scalar.
  open_loops: List<OpenLoop> = [],
  loop_depth: Int = 0,       // The deepest nesting so far in the function that's being compiled.
  answer: Register? = none,  // Where that function's result goes. It's none outside a function.
}

// Gives one of the model's top-level constants another value.
pub data Override { name: Text, value: F64 }
pub data NoSuchConstant { name: Text }

pub fn compile(source: Str) -> Program { translate(parser.parse(source)) }

pub fn compile_with(source: Str, overrides: [Override]) -> Program {
  var statements = parser.parse(source)
  for change in overrides { apply_override(edit statements, change) }
  translate(statements)
}

fn apply_override(edit statements: [Statement], change: Override) {
  for edit statement in statements {
    if statement.action is :constant(name, _) and name.text == change.name {
      statement.action = :constant(name, :number(change.value))
      return
    }
  }

  fail NoSuchConstant { name: change.name }
}

fn translate(statements: [Statement]) -> Program {
  var compiler = Compiler {}
  for statement in statements { compiler.statement(statement) }
  compiler.emit(:halt)
  take compiler.program
}

fn Compiler.block(edit self, statements: [Statement]) {
  outer_names = @scope.size()
  @block_depth += 1
  for statement in statements { @statement(statement) }
  @block_depth -= 1
  @scope.truncate(outer_names)
}

fn Compiler.statement(edit self, statement: Statement) {
  at = statement.at
  match statement.action {
    :constant(name, value) => @define_constant(name, value)
    :value(name, value) => {
      register = @expression(value)
      @scope.define(name, :value(register))
    }
    :variable(name, extents, initial) => @declare(name, extents, initial)
    :assign(target, value) => @assign(target, value)
    :compound_assign(target, change) => @compound_assign(target, change)
    :choose(branches, otherwise) => {
      @choose(branches, otherwise else [])
      if branches is [only] and otherwise is none { @note_comparison(only) }
    }
    :print(items) => @print(items)
    :for_loop(index, from, to, body) => @for_loop(at, index, from, to, body)
    :while_loop(branch) => @while_loop(at, branch)
    :leave_loop => @leave_loop(at)
    :function(name, parameters, body) => @define_function(name, parameters, body)
    :leave_function(value) => @leave_function(at, value)
    :call(call) => _ = @call(call)
  }
}

fn Compiler.define_constant(edit self, name: Name, value: Expression) {
  register = @expression(value)
  if not @constants.has(register) {
    fail about(name, "isn't known until the model runs, so use `let`")
  }

  @scope.define(name, :value(register))
}

fn Compiler.declare(edit self, name: Name, sizes: [Expression], initial: Expression) {
  too_large = about(name, "doesn't fit in the machine's 32-bit addresses")
  var extents = List<u32>(), size: u32 = 1
  for written in sizes {
    extent = u32.of(@extent(name, written)) else fail too_large
    size = size.checked_mul(extent) else fail too_large
    extents.push(extent)
  }

  value = @expression(initial)
  id = VariableId(@program.variables.size)
  @program.variables.push(Variable { name: name.text, base: @program.memory_size, size, extents })
  @program.memory_size = @program.memory_size.checked_add(size) else fail too_large
  @emit(:declare(id, value))
  @writes.push(Write { variable: id, step: none })
  @scope.define(name, :variable(id))
}

fn Compiler.extent(edit self, array: Name, size: Expression) -> Int {
  register = @expression(size)
  if @known(register) is some(number) and whole(number) is some(extent) and extent > 0 {
    return extent
  }

  fail about(array, "needs sizes that are constant whole numbers above 0")
}

fn Compiler.choose(edit self, branches: [Branch], otherwise: [Statement]) {
  var exits = List<Label>()
  for branch in branches {
    condition = @expression(branch.condition)
    skip = @reserve()
    @block(branch.body)
    exits.push(@reserve())
    @fill(skip, :jump_unless(condition, @here()))
  }

  @block(otherwise)
  for exit in exits { @fill(exit, :jump(@here())) }
}

fn Compiler.print(edit self, items: [PrintItem]) {
  var line = List<Printed>()
  for item in items {
    line.push(match item {
      :label(label) => :label(label)
      :value(value) => :value(@expression(value))
    })
  }

  @emit(:print(u32(@program.printed_lines.size)))
  @program.printed_lines.push(line)
  @prints += 1
}

fn Compiler.emit(edit self, instruction: Instruction) { @program.instructions.push(instruction) }
fn Compiler.here(self) -> Label { Label(@program.instructions.size) }

// Leaves room for a jump whose target isn't known yet.
fn Compiler.reserve(edit self) -> Label {
  @emit(:halt)
  @here() - 1
}

fn Compiler.fill(edit self, reserved: Label, instruction: Instruction) {
  @program.instructions[reserved] = instruction
}

fn about(name: Name, problem: Str) -> Mistake {
  Mistake { at: name.at, message: "`{name.text}` {problem}" }
}
