// What's proved of every entry in a ranking. None of this runs.
part of verdict

// In a safe loop, whatever a pass was seen to take from another is listed as a sum, a counter or a
// reduction, and so is whatever it overwrote too early. This shares no helper with the code that
// judges.
spec fn hides_no_result(entry: Assessment) -> Bool {
  is_safe = entry.verdict is :independent | :safe_with_changes
  entry.verdict.is_safe == is_safe and every variable, usage in entry.evidence.usages {
    is_ordered = usage.flow.nearest is not none
      or usage.sum.nearest is not none
      or usage.anti.nearest is not none
    if is_safe and is_ordered {
      entry.findings.any(
        found => found.variable == variable
          and found.role is :counter | :sum | :sum_and_scratch | :reduction(_)
      )
    }
  }
}

spec fn follows_evidence(program: Program, entry: Assessment) -> Bool {
  lists_all_that_is_shared(entry)
    and entry.findings.all(found => {
      was_seen(program, entry.evidence, found) or accompanies(program, entry.evidence, found)
    })
    and entry.findings.all(found => has_its_companions(program, found, entry.findings))
    and program.loops.get(entry.id) is some(written)
    and fits_verdict(entry, written)
}

spec fn lists_all_that_is_shared(entry: Assessment) -> Bool {
  every variable, usage in entry.evidence.usages {
    if usage.is_shared() { entry.findings.any(found => found.variable == variable) }
  }
}

spec fn was_seen(program: Program, evidence: Evidence, found: Finding) -> Bool {
  evidence.usages.get(found.variable) is some(usage)
    and identical(found.usage, usage)
    and usage.is_shared()
    and program.variables.get(found.variable) is some(variable)
    and fits_uses(found.updating, program, evidence, found.variable)
    and fits_updates(found, variable, evidence.even_counters.get(found.variable))
}

// It's a reduction exactly when it would be an obstacle, but has no use outside its updates.
// Failing that, what would be an obstacle is a counter exactly when it steps evenly by a name.
spec fn fits_updates(found: Finding, variable: Variable, counter: Counter?) -> Bool {
  is_constant_counter = counter is some(even) and even.step is :constant(_)
  is_named_counter = counter is some(even) and even.step is :name(_, _)
  is_only_updated = found.updating is some(updates) and updates.other_use is none
  match found.role {
    :reduction(kind) => {
      is_only_updated
        and found.updating?.kind == kind
        and not is_constant_counter
        and not is_harmless(variable, found.usage)
    }
    :counter if is_named_counter => not is_only_updated and not is_harmless(variable, found.usage)
    :obstacle(_) if is_only_updated or is_named_counter => false
    else => fits_role(found.role, variable, found.usage, is_constant_counter)
  }
}

// A companion is set by the update of a shared variable that has no other use, and has its tie.
spec fn accompanies(program: Program, evidence: Evidence, found: Finding) -> Bool {
  found.role is :companion(leader, tie)
    and evidence.usages.get(leader) is some(usage)
    and usage.is_shared()
    and fits_uses(found.updating, program, evidence, leader)
    and found.updating is some(updates)
    and updates.other_use is none
    and program.updates.get(updates.first) is some(update)
    and update.companions.has(found.variable)
    and update.tie == tie
}

spec fn has_its_companions(program: Program, found: Finding, findings: [Finding]) -> Bool {
  if found.role is not :reduction(_) { return true }
  found.updating is some(updates)
    and program.updates.get(updates.first) is some(update)
    and every variable, _ in update.companions {
      findings.any(other => other.variable == variable and other.role is :companion(_, _))
    }
}

spec fn fits_role(role: Role, variable: Variable, usage: Usage, is_constant_counter: Bool) -> Bool {
  if is_constant_counter { return role is :counter }
  harmless = is_harmless(variable, usage)
  match role {
    :counter | :reduction(_) | :companion(_, _) => false
    :sum => harmless and usage.has(:sum) and not usage.has(:output)
    :scratch => harmless and usage.has(:output) and not usage.has(:sum)
    :sum_and_scratch => harmless and usage.has(:sum) and usage.has(:output)
    :obstacle(kind) => not harmless and usage.has(kind) and is_hardest(kind, usage)
  }
}

spec fn is_harmless(variable: Variable, usage: Usage) -> Bool {
  not usage.has(:flow)
    and not usage.has(:anti)
    and (not usage.has(:sum) or usage.plain_use is none)
    and (not usage.has(:output) or can_be_copied(variable, usage))
}

// A lesser obstacle never hides a harder one, and a true sum is never cited as one.
spec fn is_hardest(kind: DependencyKind, usage: Usage) -> Bool {
  has_seen_total = usage.has(:sum) and usage.plain_use is not none
  match kind {
    :flow => true
    :sum => not usage.has(:flow) and has_seen_total
    :anti => not usage.has(:flow) and not has_seen_total
    :output => not usage.has(:flow) and not has_seen_total and not usage.has(:anti)
  }
}

spec fn can_be_copied(variable: Variable, usage: Usage) -> Bool {
  is_workspace = usage.is_read_within and only_sums_cross(usage, usage.results)
  only_sums_cross(usage, usage.inputs) and (variable.extents.is_empty() or is_workspace)
}

spec fn only_sums_cross(usage: Usage, crossings: Crossings) -> Bool {
  crossings.plain is none and (crossings.addition is none or usage.has(:sum))
}

spec fn fits_verdict(entry: Assessment, written: Loop) -> Bool {
  has_obstacle = entry.findings.any(found => found.role is :obstacle(_))
  shares_nothing = every _, usage in entry.evidence.usages { not usage.is_shared() }
  needs_no_change = shares_nothing and written.exit_at is none and not written.prints
  match entry.verdict {
    :blocked => has_obstacle
    :no_evidence => not has_obstacle and not entry.evidence.has_repeated
    :independent => not has_obstacle and entry.evidence.has_repeated and needs_no_change
    :safe_with_changes => not has_obstacle and entry.evidence.has_repeated and not needs_no_change
  }
}

spec fn may_precede(first: Assessment, second: Assessment) -> Bool {
  if first.verdict.is_safe != second.verdict.is_safe {
    first.verdict.is_safe
  } else if first.evidence.saved_steps != second.evidence.saved_steps {
    first.evidence.saved_steps > second.evidence.saved_steps
  } else {
    first.id <= second.id
  }
}
