// Recognizes the statements that only raise, lower or scale a cell. Each is noted after it has been
// compiled like any other, so being an update doesn't change its steps or its accesses.
part of compiler

// A mention of a variable that a formula multiplies or divides by.
type Factor { reference: Reference, is_in_divisor: Bool }

fn Compiler.note_assignment(edit self, target: Reference, value: Expression) {
  (kind, before) = reduction_of(target, value) else return
  if @may_disturb(target, value) { return }
  @note_update(@site_of(before), Update { kind, store: @site_of(target) })
}

// For `*=` and `/=`, which read and write at one site.
fn Compiler.note_scaling(edit self, target: Reference, change: Link) {
  if own_factor(target, :chain(:reference(target), [change])) is none { return }
  site = @site_of(target)
  @note_update(site, Update { kind: :product, store: site })
}

// For `if x > m { m = x }` and its like. The block decides which side of the test is the target.
fn Compiler.note_comparison(edit self, branch: Branch) {
  :chain(left, [link]) = branch.condition else return
  if link.operator is not :greater | :at_least | :less | :at_most { return }
  tie = if link.operator is :greater | :less { Tie.earliest } else { Tie.latest }
  (left_kind, right_kind) = if link.operator is :greater | :at_least {
    (Reduction.minimum, Reduction.maximum)
  } else {
    (Reduction.maximum, Reduction.minimum)
  }

  @note_replacement(left_kind, tie, left, link.operand, branch)
  @note_replacement(right_kind, tie, link.operand, left, branch)
}

// Notes an update if the block sets the compared cell to its rival, and otherwise only sets
// companions.
fn Compiler.note_replacement(
  edit self,
  kind: Reduction,
  tie: Tie,
  compared: Expression,
  rival: Expression,
  branch: Branch,
) {
  :reference(cell) = compared else return
  var tested = CellSet(branch.condition)
  var own_stores = List<SiteId>(), companions = Map<VariableId, Companion>()
  for statement in branch.body {
    :assign(target, value) = statement.action else return
    if not are_alike(target.indexes, cell.indexes) or @calls_own_function(value) { return }
    site = @site_of(target)
    if target.name.text == cell.name.text {
      if not value.is_like(rival) { return }
      own_stores.push(site)
    } else {
      edit companion = companions.get_or_insert(@program.sites[site].variable, Companion {})
      if not tested.has_all_in(value) { companion.reads_other_cell = true }

      // An addition, such as `at = at + 1`, reads its target at the same site.
      if term_holding(:reference(target), value) is none { companion.stores.add(site) }
    }
  }

  if own_stores is [store] and not @calls_own_function(compared) {
    @note_update(@site_of(cell), Update { kind, store, tie, companions })
  }
}

fn Compiler.calls_own_function(self, formula: Expression) -> Bool {
  formula.names().any(name => @scope.get(name) is some(:function(_)))
}

fn Compiler.note_update(edit self, load: SiteId, take update: Update) {
  @program.variables[@program.sites[load].variable].is_updated = true
  for companion, _ in update.companions { @program.variables[companion].is_updated = true }
  @program.updates[load] = update
}

fn Compiler.site_of(self, reference: Reference) -> SiteId {
  SiteId(@program.sites.partition_point(site => site.at < reference.name.at))
}

// Returns what the value does to the target, and the mention of the target that it starts from.
fn reduction_of(target: Reference, value: Expression) -> (Reduction, Reference)? {
  if own_argument(target, value, "max") is some(before) { return (:maximum, before) }
  if own_argument(target, value, "min") is some(before) { return (:minimum, before) }
  if value is :chain(_, _) { (:product, try own_factor(target, value)) } else { none }
}

// Finds the target among the arguments of a call to this function, or of such calls within it.
fn own_argument(target: Reference, value: Expression, function: Str) -> Reference? {
  :call(call) = value else return none
  if call.name.text != function { return none }
  for argument in call.arguments {
    if argument is :reference(found) and found.is_like(target) { return found }
    if own_argument(target, argument, function) is some(found) { return found }
  }

  none
}

// Finds the target among the value's factors, unless the value divides by it.
fn own_factor(target: Reference, value: Expression) -> Reference? {
  own = factors_like(target, value, false)
  if own.any(factor => factor.is_in_divisor) { none } else { own.first()?.reference }
}

fn factors_like(target: Reference, value: Expression, is_in_divisor: Bool) -> List<Factor> {
  if value is :reference(reference) and reference.is_like(target) {
    return [Factor { reference, is_in_divisor }]
  }

  :chain(first, links) = value else return []
  var found = factors_like(target, first, is_in_divisor)
  for link in links {
    match link.operator {
      :multiply => found.append(factors_like(target, link.operand, is_in_divisor))
      :divide => found.append(factors_like(target, link.operand, true))
      else => found.clear()  // In `a % b * c`, the factors are `a % b` and `c`.
    }
  }

  found
}
