// Decides what the evidence means: which shared variables are harmless, and which block a loop.
part verdict_rules

import ./code { Loop, LoopId, Program, Reduction, Tie, Variable, VariableId }
import ./evidence { Crossings, DependencyKind, Evidence, Usage }
import ./reductions { Updating }

pub table Verdict   | words: Str          | is_safe: Bool {
  independent       | "independent"       | true
  safe_with_changes | "safe with changes" | true
  blocked           | "blocked"           | false
  no_evidence       | "no evidence"       | false
}

pub type Role =
  | counter  // Its value follows from the pass's number.
  | sum
  | scratch
  | sum_and_scratch  // An array has some cells of each.
  | reduction(Reduction)
  | companion(leader: VariableId, tie: Tie)
  | obstacle(DependencyKind)

pub data Finding { variable: VariableId, role: Role, usage: Usage, updating: Updating? = none }

pub data Assessment { id: LoopId, verdict: Verdict, findings: List<Finding>, evidence: Evidence }

// Safe loops come first, since the others' gain isn't possible yet.
pub fn rank(program: Program, loops: [Evidence]) -> List<Assessment> {
  // Each loop is there once, and is judged on its own evidence.
  claim result.size == loops.size
  claim every id in 0..loops.size { result.count(entry => entry.id == id) == 1 }
  claim every entry in result {
    entry.id < loops.size and identical(entry.evidence, loops[entry.id])
  }

  claim every entry in result { hides_no_result(entry) and follows_evidence(program, entry) }
  claim every i in 1..result.size { may_precede(result[i - 1], result[i]) }

  var ranking = List<Assessment>()
  for id, evidence in loops { ranking.push(assess(program, LoopId(id), evidence)) }
  ranking.sort_by(entry => (not entry.verdict.is_safe, -entry.evidence.saved_steps, entry.id))
  ranking
}

fn assess(program: Program, id: LoopId, evidence: Evidence) -> Assessment {
  claim result.id == id and identical(result.evidence, evidence)
  claim hides_no_result(result)
  claim follows_evidence(program, result)

  var shared = List<Finding>()
  for variable, usage in evidence.usages {
    if usage.is_shared() { shared.push(finding_on(program, evidence, variable, usage)) }
  }

  findings = with_companions(program, evidence, shared)
  Assessment {
    id,
    verdict: verdict_on(program.loops[id], findings, evidence.has_repeated),
    findings,
    evidence,
  }
}

fn verdict_on(written: Loop, findings: [Finding], has_repeated: Bool) -> Verdict {
  if findings.any(found => found.role is :obstacle(_)) { return :blocked }
  if not has_repeated { return :no_evidence }
  if findings.is_empty() and written.exit_at is none and not written.prints {
    :independent
  } else {
    :safe_with_changes
  }
}

// Only what would otherwise be an obstacle can be a reduction.
fn finding_on(program: Program, evidence: Evidence, variable: VariableId, usage: Usage) -> Finding {
  var role = role_of(program.variables[variable], usage, evidence.even_counters.has(variable))
  updating = reductions.judge(program, evidence, variable)
  if role is :obstacle(_) and updating is some(updates) and updates.other_use is none {
    role = :reduction(updates.kind)
  }

  Finding { variable, role, usage, updating }
}

// Lists the companions of each maximum and minimum, in place of any findings of their own.
fn with_companions(program: Program, evidence: Evidence, findings: [Finding]) -> List<Finding> {
  var companions = Map<VariableId, Role>()
  for found in findings {
    if found.role is :reduction(_) and found.updating is some(updates) {
      update = program.updates[updates.first]
      for variable, _ in update.companions {
        companions[variable] = :companion(found.variable, update.tie)
      }
    }
  }

  var listed = findings.filter(found => not companions.has(found.variable))
  for variable, role in companions {
    listed.push(Finding { variable, role, usage: evidence.usages.get(variable) else Usage {} })
  }

  listed
}

// If a variable has several kinds of obstacle, this gives the one that's hardest to remove.
fn role_of(variable: Variable, usage: Usage, is_even_counter: Bool) -> Role {
  require usage.is_shared()
  claim fits_role(result, variable, usage, is_even_counter)

  if is_even_counter { return :counter }
  if usage.has(:flow) { return :obstacle(:flow) }
  if usage.has(:sum) and usage.plain_use is not none { return :obstacle(:sum) }
  if usage.has(:anti) { return :obstacle(:anti) }
  if not usage.has(:output) { return :sum }
  if usage.input_site() is not none { return :obstacle(:output) }

  // It's easy to keep a scalar's last value, but not to find the last writer of each of many cells.
  is_result = usage.result_site() is not none or not usage.is_read_within
  if is_result and not variable.extents.is_empty() { return :obstacle(:output) }
  if usage.has(:sum) { :sum_and_scratch } else { :scratch }
}
