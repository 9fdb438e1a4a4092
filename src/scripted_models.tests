// Writes models in which each pass of each run of a loop does something of its own to a cell.
// Freely drawn models seldom have runs that differ, or a gap between two accesses.
import random

const actions: List<Text> = [
  "",
  "let seen = CELL",
  "CELL = pass",
  "CELL += pass + 2",
  "CELL += 1",
  "let seen = CELL CELL = pass",
  "let seen = CELL CELL += 1",
  "CELL = pass let seen = CELL",
  "CELL = 0 CELL += pass",
]

pub fn scripted_model(seed: Int) -> Text {
  var rng = random.new(seed)
  cells: List<Text> = if rng.chance(0.6) { ["x"] } else { ["a[0]", "a[0]", "a[1]"] }
  run_count = 1 + rng.below(3)
  passes = 2 + rng.below(5)
  runs = List.filled_by(run_count, _ => {
    // A run that had every action would nearly always be blocked.
    choices = rng.sample(actions, 1 + rng.below(4))
    List.filled_by(passes, _ => {
      choices[rng.below(choices.size)].replace("CELL", cells[rng.below(cells.size)])
    })
  })

  following(runs, if rng.chance(0.5) { "0" } else { "x, a[0], a[1]" })
}

// Returns a model for each way that one run of this many passes can use a scalar.
pub fn every_script(passes: Int) -> List<Text> {
  var scripts: List<List<Text>> = [[]]
  for _ in 0..passes {
    scripts =
      scripts.flat_map(start => actions.map(action => start + [action.replace("CELL", "x")]))
  }

  scripts.map(script => following([script], "x"))
}

// Returns a model for each way that two runs can use a cell, if a run's passes all do the same.
pub fn every_pair_of_runs(cell: Str, results: Str) -> List<Text> {
  scripts = actions.map(action => List.filled(2, action.replace("CELL", cell)))
  scripts.flat_map(first => scripts.map(second => following([first, second], results)))
}

// `runs` has the statements of each run's passes. The loops begin as those of `random_model` do.
fn following(runs: [List<Text>], results: Str) -> Text {
  var body = ""
  for run, script in runs {
    for pass, statements in script {
      body.add("if run == {run} and pass == {pass} \{ {statements} }\n")
    }
  }

  """
    var x = 1 var a[2] = 3
    for r in 0..{runs.size} \{ let run = r
    for p in 0..{runs[0].size} \{ let pass = p
    {body}}}
    print {results}
    """
}
