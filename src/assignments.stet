// An assignment that only adds to its target becomes `accumulate`, which never shows the model the
// old value. That's how the watcher tells a running sum from any other use of an earlier result.
part of compiler

// `step` is the constant or the name that's added, if that's all that the write does.
type Write { variable: VariableId, step: Step? }
type Amount { register: Register, step: Step? }

fn Compiler.assign(edit self, target: Reference, value: Expression) {
  place = @place(target)
  cell = Expression.reference(target)
  if term_holding(cell, value) is not none and not @may_disturb(target, value) {
    amounts = @amounts_added(cell, value)
    return @accumulate(place, amounts)
  }

  from = @expression(value)
  @store(from, place)
  @note_assignment(target, value)
}

fn Compiler.compound_assign(edit self, target: Reference, change: Link) {
  place = @place(target)
  if change.operator is :add | :subtract {
    amount = @amount(change)
    return @accumulate(place, [amount])
  }

  operand = @expression(change.operand)
  before = @load(place)
  after = @binary(change.operator, before, operand)
  @store(after, place)
  @note_scaling(target, change)
}

fn Compiler.store(edit self, from: Register, place: Place) {
  @emit(:store(from, place))
  @writes.push(Write { variable: @program.sites[place.site].variable, step: none })
}

// A term may read the target, so all have been worked out first. They're added one at a time, so
// that the result is rounded just as the source says.
fn Compiler.accumulate(edit self, place: Place, amounts: [Amount]) {
  variable = @program.sites[place.site].variable
  @program.variables[variable].is_added_to = true
  for amount in amounts {
    @emit(:accumulate(amount.register, place))
    is_itself = amount.step is :name(name, _)
      and @scope.get_by_id(name) is some(:variable(id))
      and id == variable
    @writes.push(Write { variable, step: if is_itself { none } else { amount.step } })
  }
}

// If the value is the cell plus or minus other terms, returns which of its terms has the cell,
// perhaps within parentheses. The first term is 0.
fn term_holding(cell: Expression, value: Expression) -> Size? {
  :chain(first, links) = value else return none
  if links.any(link => link.operator is not :add | :subtract) { return none }
  if holds(first, cell) { return 0 }
  1 + try links.find_where(link => link.operator is :add and holds(link.operand, cell))
}

fn holds(term: Expression, cell: Expression) -> Bool {
  term.is_like(cell) or term_holding(cell, term) is not none
}

// Works out the other terms from left to right, and returns them in the order that they're added to
// the cell, which is from the innermost parentheses out. The cell by itself has none.
fn Compiler.amounts_added(edit self, cell: Expression, value: Expression) -> List<Amount> {
  :chain(first, links) = value else return []
  at = term_holding(cell, value) else panic("the value holds the cell")
  var amounts = if at == 0 {
    @amounts_added(cell, first)
  } else {
    before = @chain(first, links[..at - 1])
    step = @step(before, if at == 1 { bare_name(first) } else { none }, false)
    @amounts_added(cell, links[at - 1].operand) + [Amount { register: before, step }]
  }

  for link in links[at..] { amounts.push(@amount(link)) }
  amounts
}

fn Compiler.amount(edit self, term: Link) -> Amount {
  operand = @expression(term.operand)
  is_subtracted = term.operator is :subtract
  register = if is_subtracted { @unary(:negate, operand) } else { operand }
  Amount { register, step: @step(register, bare_name(term.operand), is_subtracted) }
}

fn Compiler.step(self, amount: Register, name: Text?, is_subtracted: Bool) -> Step? {
  if @known(amount) is some(constant) { return :constant(constant) }
  :name(@scope.id_of(try name), is_subtracted)
}

fn bare_name(term: Expression) -> Text? {
  :reference(reference) = term else return none
  if reference.indexes.is_empty() { reference.name.text } else { none }
}

// A call could make the target's two mentions mean different cells, or change it in between.
fn Compiler.may_disturb(self, target: Reference, value: Expression) -> Bool {
  var inputs = Set<VariableId>()
  for name in Expression.reference(target).names() {
    if @scope.get(name) is some(:function(_)) { return true }
    if @scope.get(name) is some(:variable(id)) { inputs.add(id) }
  }

  value.names().any(name => {
    @scope.get(name) is some(:function(function))
      and function.writes.any(write => inputs.has(write.variable))
  })
}

// Returns each variable that's written, with a step only if all of its writes have that step.
fn summarize(writes: [Write]) -> Map<VariableId, Step?> {
  var steps = Map<VariableId, Step?>()
  for write in writes {
    edit step = steps.get_or_insert(write.variable, write.step)
    if step != write.step { step = none }
  }

  steps
}

fn Compiler.counters(self, closed: OpenLoop) -> Map<VariableId, Counter> {
  written = summarize(@writes[closed.first_write..])
  var counters = Map<VariableId, Counter>()
  for variable, only_step in written {
    step = only_step else continue
    if not @program.variables[variable].extents.is_empty() { continue }

    // What's stepped by a name and never read stays a sum, so following it would only cost time.
    is_read = @reads.get(variable) is some(label) and label >= closed.start
    if step is :name(_, _) and not is_read { continue }
    counters[variable] = Counter {
      step,
      is_step_set: @is_set_in_loop(step, written),
      is_step_whole: if step is :constant(value) { is_whole(value) } else { true },
    }
  }

  counters
}

// The loop has just been closed, so the names that it or its calls declare are out of scope.
fn Compiler.is_set_in_loop(self, step: Step, written: Map<VariableId, Step?>) -> Bool {
  :name(name, _) = step else return false
  meaning = @scope.get_by_id(name) else return true
  meaning is :variable(id) and written.has(id)
}
