// Decides what the evidence means: which shared variables are harmless, and which block a loop.
part verdict_rules

import ./code { Counter, Loop, LoopId, Program, Reduction, Tie, Variable, VariableId }
import ./evidence { Crossings, DependencyKind, Evidence, Sharing }
import ./reductions { Updating, carries_no_result, fits_uses }

pub table Verdict   | words: Str          | is_safe: Bool {
  independent       | "independent"       | true
  safe_with_changes | "safe with changes" | true
  blocked           | "blocked"           | false
  no_evidence       | "no evidence"       | false
}

pub type Role =
  | counter  // Its value follows from the pass's number.
  | sum
  | scratch
  | sum_and_scratch  // An array has some cells of each.
  | reduction(Reduction)
  | companion(leader: VariableId, tie: Tie)
  | obstacle(DependencyKind)

// A companion's `updating` is its leader's.
pub data Finding { variable: VariableId, role: Role, sharing: Sharing, updating: Updating? }

pub data Assessment { id: LoopId, verdict: Verdict, findings: List<Finding>, evidence: Evidence }

// Safe loops come first, since the others' gain isn't possible yet.
pub fn rank(program: Program, loops: [Evidence]) -> List<Assessment> {
  // Each loop is there once, and is judged on its own evidence.
  claim result.size == loops.size
  claim every id in 0..loops.size { result.count(entry => entry.id == id) == 1 }
  claim every entry in result {
    entry.id < loops.size and identical(entry.evidence, loops[entry.id])
  }

  claim every entry in result { hides_no_result(entry) and follows_evidence(program, entry) }
  claim every i in 1..result.size { may_precede(result[i - 1], result[i]) }

  var ranking = List<Assessment>()
  for id, evidence in loops { ranking.push(assess(program, LoopId(id), evidence)) }
  ranking.sort_by(entry => (not entry.verdict.is_safe, -entry.evidence.saved_steps, entry.id))
  ranking
}

fn assess(program: Program, id: LoopId, evidence: Evidence) -> Assessment {
  claim result.id == id and identical(result.evidence, evidence)
  claim hides_no_result(result)
  claim follows_evidence(program, result)

  var shared = List<Finding>()
  for variable, sharing in evidence.sharing {
    if sharing.is_shared() {
      shared.push(finding_on(program, evidence, variable, sharing))
    }
  }

  prove every variable, sharing in evidence.sharing {
    if sharing.is_shared() { shared.any(found => found.variable == variable) }
  }

  findings = with_companions(program, evidence, shared)
  Assessment {
    id,
    verdict: verdict_on(program.loops[id], findings, evidence.has_repeated),
    findings,
    evidence,
  }
}

fn verdict_on(written: Loop, findings: [Finding], has_repeated: Bool) -> Verdict {
  if findings.any(found => found.role is :obstacle(_)) { return :blocked }
  if not has_repeated { return :no_evidence }
  if findings.is_empty() and written.exit_at is none and not written.prints {
    :independent
  } else {
    :safe_with_changes
  }
}

// Only what would otherwise be an obstacle can be a reduction, or a counter that steps by a name.
fn finding_on(
  program: Program,
  evidence: Evidence,
  variable: VariableId,
  sharing: Sharing,
) -> Finding {
  claim result.variable == variable
  claim if identical(evidence.sharing.get(variable), sharing) {
    was_seen(program, evidence, result)
  }

  counter = evidence.even_counters.get(variable)
  var role = role_of(program.variables[variable], sharing, counter?.step is some(:constant(_)))
  updating = reductions.judge(program, evidence, variable)
  if role is :obstacle(_) and updating is some(updates) and updates.other_use is none {
    role = :reduction(updates.kind)
  }

  if role is :obstacle(_) and counter is not none { role = :counter }
  Finding { variable, role, sharing, updating }
}

// Lists the companions of each maximum and minimum, in place of any findings of their own.
fn with_companions(program: Program, evidence: Evidence, shared: [Finding]) -> List<Finding> {
  proved require every found in shared { was_seen(program, evidence, found) }
  claim every found in result {
    was_seen(program, evidence, found) or accompanies(program, evidence, found)
  }

  claim every found in result { has_its_companions(program, found, result) }
  claim every found in shared { result.any(other => other.variable == found.variable) }
  claim every found in shared {
    carries_no_result(evidence, found.variable)
      or result.any(other => other.variable == found.variable and other.role == found.role)
  }

  companions = shared.flat_map(found => companions_of(program, evidence, found))
  prove every found in shared { has_its_companions(program, found, companions) }
  replaced = Set.of(companions.map(found => found.variable))
  shared.filter(found => not replaced.has(found.variable)) + companions
}

fn companions_of(program: Program, evidence: Evidence, leader: Finding) -> List<Finding> {
  claim if was_seen(program, evidence, leader) {
    has_its_companions(program, leader, result) and every found in result {
      accompanies(program, evidence, found) and carries_no_result(evidence, found.variable)
    }
  }

  if leader.role is not :reduction(_) { return [] }
  updates = leader.updating else panic("a reduction has an update")
  update = program.updates[updates.first]
  update.companions.keys().map(variable => Finding {
    variable,
    role: :companion(leader.variable, update.tie),
    sharing: evidence.sharing.get(variable) else Sharing {},
    updating: leader.updating,
  })
}

// If a variable has several kinds of obstacle, this gives the one that's hardest to remove.
fn role_of(variable: Variable, sharing: Sharing, is_constant_counter: Bool) -> Role {
  require sharing.is_shared()
  claim fits_role(result, variable, sharing, is_constant_counter)

  if is_constant_counter { return :counter }
  if sharing.has(:flow) { return :obstacle(:flow) }
  if sharing.has(:sum) and sharing.read_or_set_site is not none { return :obstacle(:sum) }
  if sharing.has(:anti) { return :obstacle(:anti) }
  if not sharing.has(:output) { return :sum }
  if sharing.input_site() is not none { return :obstacle(:output) }

  // It's easy to keep a scalar's last value, but not to find the last writer of each of many cells.
  is_result = sharing.result_site() is not none or not sharing.is_read_within
  if is_result and not variable.extents.is_empty() { return :obstacle(:output) }
  if sharing.has(:sum) { :sum_and_scratch } else { :scratch }
}
