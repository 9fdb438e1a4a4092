// Each result gets a register of its own, so nothing has to be saved or spilled.
part of compiler

type BuiltIn = unary(Unary) | binary(Binary)

fn built_in(name: Str) -> BuiltIn? {
  match name {
    "abs" | "floor" | "ceil" | "sqrt" | "exp" | "ln" | "sin" | "cos" =>
      :unary(try Unary.from_name(name))
    "min" | "max" | "pow" => :binary(try Binary.from_name(name))
    else => none
  }
}

fn Compiler.expression(edit self, expression: Expression) -> Register {
  match expression {
    :number(number) => @constant(number)
    :reference(reference) => @reference(reference)
    :call(call) => @call_for_value(call)
    :unary(operator, operand) => {
      x = @expression(operand)
      @unary(operator, x)
    }
    :chain(first, links) => @chain(first, links)
    :all_of(conditions) => @short_circuit(conditions, :truth)
    :any_of(conditions) => {
      all_false = @short_circuit(conditions, :invert)
      @unary(:invert, all_false)
    }
  }
}

fn Compiler.chain(edit self, first: Expression, links: [Link]) -> Register {
  var total = @expression(first)
  for link in links {
    operand = @expression(link.operand)
    total = @binary(link.operator, total, operand)
  }

  total
}

// Gives 1 if `check` passes for every condition, and evaluates none after the first that fails it.
fn Compiler.short_circuit(edit self, conditions: [Expression], check: Unary) -> Register {
  answer = @new_register()
  start = @here()
  var exits = List<Label>(), known_checks = List<F64>()
  for condition in conditions {
    value = @expression(condition)
    if @known(value) is some(number) { known_checks.push(check.apply(number)) }
    @emit(:unary(check, answer, value))
    exits.push(@reserve())
  }

  if known_checks.size == conditions.size {
    @program.instructions.truncate(start)  // A constant needs no code.
    return @constant(if known_checks.has(0.0) { 0.0 } else { 1.0 })
  }

  for exit in exits { @fill(exit, :jump_unless(answer, @here())) }
  answer
}

fn Compiler.call_for_value(edit self, call: Call) -> Register {
  match built_in(call.name.text) {
    some(:unary(operator)) => {
      arguments = @arguments(call, 1)
      @unary(operator, arguments[0])
    }
    some(:binary(operator)) => {
      arguments = @arguments(call, 2)
      @binary(operator, arguments[0], arguments[1])
    }
    none => {
      answer = @call(call) else fail about(call.name, "doesn't always return a value")
      to = @new_register()
      @emit(:move(to, answer))
      to
    }
  }
}

fn Compiler.arguments(edit self, call: Call, count: Int) -> List<Register> {
  if call.arguments.size != count {
    fail about(call.name, "takes {count.with_noun("argument", "arguments")}")
  }

  call.arguments.map(argument => @expression(argument))
}

fn Compiler.reference(edit self, reference: Reference) -> Register {
  if @scope.meaning(reference.name) is :value(register) and reference.indexes.is_empty() {
    return register
  }

  place = @place(reference)
  @load(place)
}

fn Compiler.load(edit self, place: Place) -> Register {
  variable = @program.sites[place.site].variable
  if @program.variables[variable].extents.is_empty() { @reads[variable] = @here() }
  to = @new_register()
  @emit(:load(to, place))
  to
}

fn Compiler.place(edit self, reference: Reference) -> Place {
  name = reference.name
  :variable(id) = @scope.meaning(name) else fail about(name, "isn't a `var`")
  variable = @program.variables[id]
  if reference.indexes.size != variable.extents.size {
    fail about(name, "takes {variable.extents.size.with_noun("index", "indexes")}")
  }

  site = SiteId.of(@program.sites.size) else fail about(
    name,
    "is one more than the {max_sites.with_commas()} uses of variables that a model can have",
  )
  @program.sites.push(Site { variable: id, at: name.at })
  offset = @offset(reference.indexes, variable.extents, site)
  Place { base: variable.base, size: variable.size, offset, site }
}

fn Compiler.offset(edit self, indexes: [Expression], extents: [u32], site: SiteId) -> Register {
  if indexes.is_empty() { return @constant(0.0) }
  var row = @expression(indexes[0]), rows = extents[0]
  for i in 1..indexes.size {
    column = @expression(indexes[i])
    to = @new_register()
    @emit(:combine(to, IndexPair { row, rows, column, columns: extents[i], site }))
    row = to
    rows *= extents[i]
  }

  row
}

fn Compiler.unary(edit self, operator: Unary, x: Register) -> Register {
  if @known(x) is some(a) { return @constant(operator.apply(a)) }
  to = @new_register()
  @emit(:unary(operator, to, x))
  to
}

fn Compiler.binary(edit self, operator: Binary, x: Register, y: Register) -> Register {
  if @known(x) is some(a) and @known(y) is some(b) { return @constant(operator.apply(a, b)) }
  to = @new_register()
  @emit(match operator {
    :add => :add(to, x, y)
    :subtract => :subtract(to, x, y)
    :multiply => :multiply(to, x, y)
    else => :binary(operator, to, x, y)
  })

  to
}

fn Compiler.known(self, register: Register) -> F64? {
  if @constants.has(register) { @program.registers[register] } else { none }
}

fn Compiler.constant(edit self, number: F64) -> Register {
  register = @new_register()
  @program.registers[register] = number
  @constants.add(register)
  register
}

fn Compiler.new_register(edit self) -> Register {
  @program.registers.push(0.0)
  Register(@program.registers.size - 1)
}
