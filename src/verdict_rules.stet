// What's proved of every entry in a ranking. None of this runs.
part of verdict

// In a safe loop, whatever a pass was seen to take from another is listed as a sum, a counter or a
// reduction, and so is whatever it overwrote too early. This shares no helper with the code that
// judges.
spec fn hides_no_result(entry: Assessment) -> Bool {
  is_safe = entry.verdict is :independent | :safe_with_changes
  entry.verdict.is_safe == is_safe and every variable, sharing in entry.evidence.sharing {
    is_ordered = sharing.flow.nearest is not none
      or sharing.sum.nearest is not none
      or sharing.anti.nearest is not none
    if is_safe and is_ordered {
      entry.findings.any(
        found => found.variable == variable
          and found.role is :counter | :sum | :sum_and_scratch | :reduction(_)
      )
    }
  }
}

spec fn follows_evidence(program: Program, entry: Assessment) -> Bool {
  lists_all_that_is_shared(entry)
    and entry.findings.all(found => {
      was_seen(program, entry.evidence, found) or accompanies(program, entry.evidence, found)
    })
    and entry.findings.all(found => has_its_companions(program, found, entry.findings))
    and program.loops.get(entry.id) is some(written)
    and fits_verdict(entry, written)
}

spec fn lists_all_that_is_shared(entry: Assessment) -> Bool {
  every variable, sharing in entry.evidence.sharing {
    if sharing.is_shared() { entry.findings.any(found => found.variable == variable) }
  }
}

spec fn was_seen(program: Program, evidence: Evidence, found: Finding) -> Bool {
  evidence.sharing.get(found.variable) is some(sharing)
    and identical(found.sharing, sharing)
    and sharing.is_shared()
    and program.variables.get(found.variable) is some(variable)
    and fits_uses(found.updating, program, evidence, found.variable)
    and fits_updates(found, variable, evidence.even_counters.get(found.variable))
}

// It's a reduction exactly when it would be an obstacle, but has no use outside its updates.
// Failing that, what would be an obstacle is a counter exactly when it steps evenly by a name.
spec fn fits_updates(found: Finding, variable: Variable, counter: Counter?) -> Bool {
  is_constant_counter = counter is some(even) and even.step is :constant(_)
  is_named_counter = counter is some(even) and even.step is :name(_, _)
  is_only_updated = found.updating is some(updates) and updates.other_use is none
  match found.role {
    :reduction(kind) => {
      is_only_updated
        and found.updating?.kind == kind
        and not is_constant_counter
        and not is_harmless(variable, found.sharing)
    }
    :counter if is_named_counter => not is_only_updated and not is_harmless(variable, found.sharing)
    :obstacle(_) if is_only_updated or is_named_counter => false
    else => fits_role(found.role, variable, found.sharing, is_constant_counter)
  }
}

// A companion is set by the update of a shared variable that has no other use, and has its tie.
spec fn accompanies(program: Program, evidence: Evidence, found: Finding) -> Bool {
  found.role is :companion(leader, tie)
    and evidence.sharing.get(leader) is some(sharing)
    and sharing.is_shared()
    and fits_uses(found.updating, program, evidence, leader)
    and found.updating is some(updates)
    and updates.other_use is none
    and program.updates.get(updates.first) is some(update)
    and update.companions.has(found.variable)
    and update.tie == tie
}

spec fn has_its_companions(program: Program, found: Finding, findings: [Finding]) -> Bool {
  if found.role is not :reduction(_) { return true }
  found.updating is some(updates)
    and program.updates.get(updates.first) is some(update)
    and every variable, _ in update.companions {
      findings.any(other => other.variable == variable and other.role is :companion(_, _))
    }
}

spec fn fits_role(
  role: Role,
  variable: Variable,
  sharing: Sharing,
  is_constant_counter: Bool,
) -> Bool {
  if is_constant_counter { return role is :counter }
  harmless = is_harmless(variable, sharing)
  match role {
    :counter | :reduction(_) | :companion(_, _) => false
    :sum => harmless and sharing.has(:sum) and not sharing.has(:output)
    :scratch => harmless and sharing.has(:output) and not sharing.has(:sum)
    :sum_and_scratch => harmless and sharing.has(:sum) and sharing.has(:output)
    :obstacle(kind) => not harmless and sharing.has(kind) and is_hardest(kind, sharing)
  }
}

spec fn is_harmless(variable: Variable, sharing: Sharing) -> Bool {
  not sharing.has(:flow)
    and not sharing.has(:anti)
    and (not sharing.has(:sum) or sharing.read_or_set_site is none)
    and (not sharing.has(:output) or can_be_copied(variable, sharing))
}

// A lesser obstacle never hides a harder one, and a true sum is never cited as one.
spec fn is_hardest(kind: DependencyKind, sharing: Sharing) -> Bool {
  has_seen_total = sharing.has(:sum) and sharing.read_or_set_site is not none
  match kind {
    :flow => true
    :sum => not sharing.has(:flow) and has_seen_total
    :anti => not sharing.has(:flow) and not has_seen_total
    :output => not sharing.has(:flow) and not has_seen_total and not sharing.has(:anti)
  }
}

spec fn can_be_copied(variable: Variable, sharing: Sharing) -> Bool {
  is_workspace = sharing.is_read_within and only_sums_cross(sharing, sharing.results)
  only_sums_cross(sharing, sharing.inputs) and (variable.extents.is_empty() or is_workspace)
}

spec fn only_sums_cross(sharing: Sharing, crossings: Crossings) -> Bool {
  crossings.plain is none and (crossings.addition is none or sharing.has(:sum))
}

spec fn fits_verdict(entry: Assessment, written: Loop) -> Bool {
  has_obstacle = entry.findings.any(found => found.role is :obstacle(_))
  shares_nothing = every _, sharing in entry.evidence.sharing { not sharing.is_shared() }
  needs_no_change = shares_nothing and written.exit_at is none and not written.prints
  match entry.verdict {
    :blocked => has_obstacle
    :no_evidence => not has_obstacle and not entry.evidence.has_repeated
    :independent => not has_obstacle and entry.evidence.has_repeated and needs_no_change
    :safe_with_changes => not has_obstacle and entry.evidence.has_repeated and not needs_no_change
  }
}

spec fn may_precede(first: Assessment, second: Assessment) -> Bool {
  if first.verdict.is_safe != second.verdict.is_safe {
    first.verdict.is_safe
  } else if first.evidence.saved_steps != second.evidence.saved_steps {
    first.evidence.saved_steps > second.evidence.saved_steps
  } else {
    first.id <= second.id
  }
}
