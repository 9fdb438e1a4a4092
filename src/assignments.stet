// An assignment that only adds to its target becomes `accumulate`, which never shows the model the
// old value. That's how the watcher tells a running sum from any other use of an earlier result.
part of compiler

// `step` is the constant that's added, if that's all that the write does.
type Write { variable: VariableId, step: F64? }

fn Compiler.assign(edit self, target: Reference, value: Expression) {
  place = @place(target)
  if terms_added(target, value) is some(terms) and not @may_disturb(target, value) {
    return @accumulate(place, terms)
  }

  from = @expression(value)
  @store(from, place)
}

fn Compiler.update(edit self, target: Reference, change: Link) {
  place = @place(target)
  if change.operator is :add | :subtract { return @accumulate(place, [change]) }
  operand = @expression(change.operand)
  before = @load(place)
  after = @binary(change.operator, before, operand)
  @store(after, place)
}

fn Compiler.store(edit self, from: Register, place: Place) {
  @emit(:store(from, place))
  @writes.push(Write { variable: @program.sites[place.site].variable, step: none })
}

// A term may read the target, so all are worked out first. They're then added one at a time, so
// that the result is rounded just as the source says.
fn Compiler.accumulate(edit self, place: Place, terms: [Link]) {
  amounts = terms.map(term => {
    operand = @expression(term.operand)
    if term.operator is :subtract { @unary(:negate, operand) } else { operand }
  })

  variable = @program.sites[place.site].variable
  @program.variables[variable].is_added_to = true
  for amount in amounts {
    @emit(:accumulate(amount, place))
    @writes.push(Write { variable, step: @known(amount) })
  }
}

// If the value is the target plus or minus other terms, returns those.
fn terms_added(target: Reference, value: Expression) -> List<Link>? {
  :chain(first, links) = value else return none
  if links.any(link => link.operator is not :add | :subtract) { return none }
  cell = Expression.reference(target)
  if first.is_like(cell) { return links }
  at = try links.find_where(link => link.operator is :add and link.operand.is_like(cell))
  var terms: List<Link> = [Link { operator: :add, operand: :chain(first, links[..at]) }]
  terms.extend(links[at + 1..])
  terms
}

// A call could make the target's two mentions mean different cells, or change it in between.
fn Compiler.may_disturb(self, target: Reference, value: Expression) -> Bool {
  var inputs = Set<VariableId>()
  for name in Expression.reference(target).names() {
    if @meanings.get(name) is some(:function(_)) { return true }
    if @meanings.get(name) is some(:variable(id)) { inputs.add(id) }
  }

  value.names().any(name => {
    @meanings.get(name) is some(:function(function))
      and function.writes.any(write => inputs.has(write.variable))
  })
}

// Returns one write for each variable, which has a step only if all of its writes have that step.
fn summarize(writes: [Write]) -> List<Write> {
  var steps = Map<VariableId, F64?>()
  for write in writes {
    edit step = steps.get_or_insert(write.variable, write.step)
    if step != write.step { step = none }
  }

  steps.map((variable, step) => Write { variable, step })
}

fn Compiler.counters(self, writes: [Write]) -> List<VariableId> {
  summarize(writes)
    .filter(
      write => write.step is not none and @program.variables[write.variable].extents.is_empty()
    )
    .map(write => write.variable)
}
