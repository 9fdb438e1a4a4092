import ./plain_gain { plain_finish }

type Few = Int where 0 <= it <= 20
data Stretch { passes: Few, steps: Few }

test "a run ends when it would if its passes were handed out one by one" (
  stretches: List<Stretch>,
  last_pass: Few,
) {
  cores = each(1, 2, 3, 8, 50, Int.max_value())

  // One schedule serves for all these runs, each of which has a stretch more than the one before.
  var schedule = Schedule(cores), passes = List<Int>()
  for stretch in stretches.first_items(12) {
    passes.grow_by(stretch.passes, stretch.steps)
    for steps in passes { schedule.add_pass(steps) }
    expect schedule.finish(last_pass) == plain_finish(passes + [last_pass], cores)
  }
}

test "cores that are free at the same time take no more memory than one" {
  var schedule = Schedule(each(1000, Int.max_value()))
  for i in 0..10_000 {
    schedule.add_pass(3 + i % 2)
    expect schedule.groups.size <= 5
  }
}
