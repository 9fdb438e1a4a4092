// Decides what the evidence means: which shared variables are harmless, and which block a loop.
import ./code { Loop, LoopId, Program, Variable, VariableId }
import ./evidence { DependencyKind, Evidence, Usage }

pub table Verdict   | words: Str          | is_safe: Bool {
  independent       | "independent"       | true
  safe_with_changes | "safe with changes" | true
  blocked           | "blocked"           | false
  no_evidence       | "no evidence"       | false
}

pub type Role =
  | counter  // Its value follows from the pass's number.
  | sum
  | scratch
  | sum_and_scratch  // An array has some cells of each.
  | obstacle(DependencyKind)

pub data Finding { variable: VariableId, role: Role, usage: Usage }

pub data Assessment { id: LoopId, verdict: Verdict, findings: List<Finding>, evidence: Evidence }

// Safe loops come first, since the others' gain isn't possible yet.
pub fn rank(program: Program, loops: [Evidence]) -> List<Assessment> {
  claim result.size == loops.size
  claim every i in 1..result.size { may_precede(result[i - 1], result[i]) }

  var ranking = List<Assessment>()
  for id, evidence in loops { ranking.push(assess(program, LoopId(id), evidence)) }
  ranking.sort_by(entry => (not entry.verdict.is_safe, -entry.evidence.saved_steps))
  ranking
}

spec fn may_precede(first: Assessment, second: Assessment) -> Bool {
  if first.verdict.is_safe == second.verdict.is_safe {
    first.evidence.saved_steps >= second.evidence.saved_steps
  } else {
    first.verdict.is_safe
  }
}

fn assess(program: Program, id: LoopId, evidence: Evidence) -> Assessment {
  // In a safe loop, whatever a pass was seen to take from another is listed as a sum or a counter.
  claim if result.verdict.is_safe {
    every variable, usage in evidence.usages {
      if usage.has(:flow) or usage.has(:sum) {
        result.findings.any(
          found => found.variable == variable and found.role is :counter | :sum | :sum_and_scratch
        )
      }
    }
  }

  claim if result.verdict is :independent {
    every _, usage in evidence.usages { not usage.is_shared() }
  }

  claim if result.verdict.is_safe { evidence.has_repeated }
  claim (result.verdict is :blocked) == result.findings.any(found => found.role is :obstacle(_))

  var findings = List<Finding>()
  for variable, usage in evidence.usages {
    if usage.is_shared() {
      role = role_of(program.variables[variable], usage, evidence.even_counters.has(variable))
      findings.push(Finding { variable, role, usage })
    }
  }

  Assessment {
    id,
    verdict: verdict_on(program.loops[id], findings, evidence.has_repeated),
    findings,
    evidence,
  }
}

fn verdict_on(written: Loop, findings: [Finding], has_repeated: Bool) -> Verdict {
  if findings.any(found => found.role is :obstacle(_)) { return :blocked }
  if not has_repeated { return :no_evidence }
  if findings.is_empty() and written.exit_at is none and not written.prints {
    :independent
  } else {
    :safe_with_changes
  }
}

// If a variable has several kinds of obstacle, this gives the one that's hardest to remove.
fn role_of(variable: Variable, usage: Usage, is_even_counter: Bool) -> Role {
  require usage.is_shared()
  claim if result is :obstacle(kind) { usage.has(kind) }
  claim (result is :counter) == is_even_counter
  claim if result is :sum | :scratch | :sum_and_scratch {
    not usage.has(:flow) and not usage.has(:anti)
  }

  claim if result is :sum | :sum_and_scratch { usage.plain_use is none }

  if is_even_counter { return :counter }
  if usage.has(:flow) { return :obstacle(:flow) }
  if usage.has(:sum) and usage.plain_use is not none { return :obstacle(:sum) }
  if usage.has(:anti) { return :obstacle(:anti) }
  if not usage.has(:output) { return :sum }

  // It's easy to keep a scalar's last value, but not to find the last writer of each of many cells.
  is_result = usage.is_read_after or not usage.is_read_within
  if is_result and not variable.extents.is_empty() { return :obstacle(:output) }
  if usage.has(:sum) { :sum_and_scratch } else { :scratch }
}
