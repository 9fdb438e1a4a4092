// Holds what a report says of a scalar that steps by a name up against what the model's author
// knows of it, and what the plain interpreter saw.
import ./audit { audit_report }
import ./interpreter { interpret }
import ./printed_report { rounding, step_is_set }
import ./scouting { report_on }
import ./stepping_models { has_equal_steps, has_fractional_step, moves_equally, stepping_model }

// Compares a report with the one that the model gets when its steps are formulas, and follows its
// advice. Returns what became of each obstacle that's stepped by one name, and the kind of each
// counter's step.
pub fn audit_named_steps(seed: Int) -> List<Text> {
  model = stepping_model(seed)
  baseline = report_on(model.with_formulas)
  entries = report_on(model.source)
  audit_report(model.source, entries)

  in_order = interpret(model.source)
  var outcomes = List<Text>()
  for entry in entries {
    before = baseline.first_where(one => one.index == entry.index) else panic("a loop is missing")
    runs = in_order.runs.filter(run => run.at == entry.at)
    var roles = Map.of(before.items, item => (item.name, item.role))
    if before.lists("obstacle", "t") and model.named_loops.any(index => index == entry.index) {
      if runs.all(moves_equally) { roles["t"] = "counter" }
      outcomes.push("{roles["t"]}, {entry.verdict}")
    }

    if entry.verdict == "no evidence" {
      expect not roles.values().has("obstacle")
    } else {
      expect Map.of(entry.items, item => (item.name, item.role)) == roles
    }

    if entry.item("counter", "t") is some(item) {
      var warnings = List<Text>()
      if runs.any(has_fractional_step) { warnings.push(rounding) }
      if model.setting_loops.any(index => index == entry.index) { warnings.push(step_is_set) }
      expect item.details == warnings

      // Whatever the rule says, an engineer who isn't warned can rely on one step for a whole run.
      expect item.details.has(step_is_set) or runs.all(has_equal_steps)
      outcomes.push(if item.details.has(step_is_set) { "set step" } else { "fixed step" })
    }

    if before.is_safe() {
      expect entry.verdict == before.verdict and entry.items == before.items
    }

    if entry.is_safe() { expect interpret(model.source, entry).seen == in_order.seen }
  }

  outcomes
}
