// Holds the warnings on a drawn model's companions up against what its author knows of them.
import server/scenarios { run_command }
import ./companion_models { companion_model }
import ./printed_report { reads_other_cell }
import ./scouting { report_on }

// Checks each companion's warning, and returns whether its formula fails in some pass.
pub fn audit_companions(seed: Int) -> List<Bool> {
  model = companion_model(seed)
  entries = report_on(model.source)
  model.companions.map(companion => {
    details = entries[0].item("companion", companion.name)?.details else panic("it's missing")
    warnings: List<Text> = if companion.has_other_cell { [reads_other_cell] } else { [] }
    expect details == warnings

    // Whatever the rule says, an engineer who isn't warned can set it in any pass.
    scenarios.write_file("model", companion.set_in_every_pass)
    can_fail = run_command("model").exit_code != 0
    expect details.has(reads_other_cell) or not can_fail
    can_fail
  })
}
