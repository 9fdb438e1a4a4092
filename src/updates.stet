// Recognizes the statements that only raise, lower or scale a cell. Each is noted after it has been
// compiled like any other, so being an update doesn't change its steps or its accesses.
part of compiler

// A mention of a variable that a formula multiplies or divides by.
type Factor { reference: Reference, is_in_divisor: Bool }

fn Compiler.note_assignment(edit self, target: Reference, value: Expression) {
  (kind, before) = reduction_of(target, value) else return
  if @may_disturb(target, value) { return }
  @note_update(Update { kind, load: @site_of(before), store: @site_of(target) })
}

// For `*=` and `/=`, which read and write at one site.
fn Compiler.note_scaling(edit self, target: Reference, change: Link) {
  if own_factor(target, :chain(:reference(target), [change])) is none { return }
  site = @site_of(target)
  @note_update(Update { kind: :product, load: site, store: site })
}

// For `if x > m { m = x }` and its like. The block decides which side of the test is the target.
fn Compiler.note_comparison(edit self, branch: Branch) {
  :chain(left, [link]) = branch.condition else return
  right = link.operand
  (if_right, if_left) = match link.operator {
    :greater | :at_least => (Reduction.maximum, Reduction.minimum)
    :less | :at_most => (Reduction.minimum, Reduction.maximum)
    else => return
  }

  update = @replacement(if_right, right, left, branch.body)
    else @replacement(if_left, left, right, branch.body)
    else return
  @note_update(update)
}

// Returns an update if the block just sets the compared cell to its rival in the comparison.
fn Compiler.replacement(
  self,
  kind: Reduction,
  compared: Expression,
  rival: Expression,
  body: [Statement],
) -> Update? {
  :reference(cell) = compared else return none
  [statement] = body else return none
  :assign(target, value) = statement.action else return none
  if not target.is_like(cell) or not value.is_like(rival) { return none }
  if @calls_own_function(compared) or @calls_own_function(value) { return none }
  Update { kind, load: @site_of(cell), store: @site_of(target) }
}

fn Compiler.calls_own_function(self, formula: Expression) -> Bool {
  formula.names().any(name => @meanings.get(name) is some(:function(_)))
}

fn Compiler.note_update(edit self, take update: Update) {
  @program.variables[@program.sites[update.store].variable].is_updated = true
  @program.updates[update.load] = update
}

fn Compiler.site_of(self, reference: Reference) -> SiteId {
  SiteId(@program.sites.partition_point(site => site.at < reference.name.at))
}

// Returns what the value does to the target, and the mention of the target that it starts from.
fn reduction_of(target: Reference, value: Expression) -> (Reduction, Reference)? {
  if own_argument(target, value, "max") is some(before) { return (:maximum, before) }
  if own_argument(target, value, "min") is some(before) { return (:minimum, before) }
  if value is :chain(_, _) { (:product, try own_factor(target, value)) } else { none }
}

// Finds the target among the arguments of a call to this function, or of such calls within it.
fn own_argument(target: Reference, value: Expression, function: Str) -> Reference? {
  :call(call) = value else return none
  if call.name.text != function { return none }
  for argument in call.arguments {
    if argument is :reference(found) and found.is_like(target) { return found }
    if own_argument(target, argument, function) is some(found) { return found }
  }

  none
}

// Finds the target among the value's factors, unless the value divides by it.
fn own_factor(target: Reference, value: Expression) -> Reference? {
  own = factors_like(target, value, false)
  if own.any(factor => factor.is_in_divisor) { none } else { own.first()?.reference }
}

fn factors_like(target: Reference, value: Expression, is_in_divisor: Bool) -> List<Factor> {
  if value is :reference(reference) and reference.is_like(target) {
    return [Factor { reference, is_in_divisor }]
  }

  :chain(first, links) = value else return []
  var found = factors_like(target, first, is_in_divisor)
  for link in links {
    match link.operator {
      :multiply => found.append(factors_like(target, link.operand, is_in_divisor))
      :divide => found.append(factors_like(target, link.operand, true))
      else => found.clear()  // In `a % b * c`, the factors are `a % b` and `c`.
    }
  }

  found
}
