// Follows a run whose passes make these steps.
fn is_accepted(finished: List<List<F64>>, leaving: List<F64>) -> Bool {
  var steps = NamedSteps(0, 0), additions = 0
  for pass in finished {
    for step in pass { steps.add(step) }
    additions += pass.size
    steps.next_pass(additions)
  }

  for step in leaving { steps.add(step) }
  steps.ends_evenly(additions + leaving.size)
}

test "passes have to move a counter equally far, in equally many steps" {
  step = each(0.0, 0.1, -3.0, F64.infinity())
  expect is_accepted([[step], [step], [step]], [])
  expect is_accepted([[1.0, 2.0], [2.0, 1.0]], [])
  expect not is_accepted([[step], [7.0], [step]], [])
  expect not is_accepted([[1.0, 1.0], [2.0]], [])
  expect not is_accepted([[F64.nan()], [F64.nan()]], [])
}

test "the pass that leaves may stop partway, but only by making fewer steps" {
  step = each(2.0, -0.1)
  expect is_accepted([[step, step]], List.filled(each(0..=2), step))
  expect not is_accepted([[step, step]], [step, step / 2.0])
  expect not is_accepted([[step, step]], [step, step, 0.0])
  expect not is_accepted([[step, step]], [each(-step, 3.0 * step)])
}

expect is_accepted([], [1.0, 2.0])
