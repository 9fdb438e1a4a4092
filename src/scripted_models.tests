// Writes models in which each pass of each run of a loop does something of its own to a cell.
// Freely drawn models seldom have runs that differ, or a gap between two accesses.
import random

const actions: List<Text> = [
  "",
  "let seen = CELL",
  "CELL = pass",
  "CELL += pass + 2",
  "CELL += 1",
  "let seen = CELL CELL = pass",
  "let seen = CELL CELL += 1",
  "CELL = pass let seen = CELL",
  "CELL = 0 CELL += pass",
]

// Its loops begin as those of `random_model` do.
pub fn scripted_model(seed: Int) -> Text {
  var rng = random.new(seed), script = ""
  cells: List<Text> = if rng.chance(0.6) { ["x"] } else { ["a[0]", "a[0]", "a[1]"] }
  runs = 1 + rng.below(3)
  passes = 2 + rng.below(5)
  for run in 0..runs {
    // A run that had every action would nearly always be blocked.
    choices = rng.sample(actions, 1 + rng.below(4))
    for pass in 0..passes {
      action = choices[rng.below(choices.size)].replace("CELL", cells[rng.below(cells.size)])
      script.add("if run == {run} and pass == {pass} \{ {action} }\n")
    }
  }

  """
    var x = 1 var a[2] = 3
    for r in 0..{runs} \{ let run = r
    for p in 0..{passes} \{ let pass = p
    {script}}}
    print {if rng.chance(0.5) { "0" } else { "x, a[0], a[1]" }}
    """
}
