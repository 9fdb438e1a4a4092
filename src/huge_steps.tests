// Writes models that step `t` by a parameter, with whole values both small and huge. It keeps each
// step as an integer, so its totals are exact where the machine's would round.
import random { Rng }
import ./picking { pick }

const huge = 1 << 53
const small_steps = [0, 1, -1, 2]

// A float holds each of these exactly.
const large_steps = [huge / 2, huge - 2, huge - 1, huge, huge + 2, 4 * huge]

// The steps of each pass of a run. The last pass is the one that leaves the loop.
pub data Script { passes: List<List<Int>> }

pub data HugeStepModel {
  source: Text,
  runs: Map<Text, List<Script>>,  // By each loop's index.
}

pub fn huge_step_model(seed: Int) -> HugeStepModel {
  // One run finishes two passes or more, so that there's evidence. The other may finish none.
  var rng = random.new(seed)
  var inner = [2 + rng.below(2), rng.below(3)].map(finished => draw_script(edit rng, finished))
  rng.shuffle(edit inner)

  var body = ""
  for run, script in inner {
    for pass, steps in script.passes {
      calls = steps.map(step => "step({step}) ").join("")
      leave = if pass == script.finished().size { "break" } else { "" }
      body.add("if r == {run} and i == {pass} \{ {calls}{leave} }\n")
    }
  }

  source = """
    var t
    fn step(h) \{ t += h }
    for r in 0..2 \{
    for i in 0..9 \{ let seen = t
    {body}}}
    """

  var outer = Script { passes: inner.map(script => script.steps()) }
  outer.passes.push([])
  HugeStepModel { source, runs: Map.of_pairs([("i", inner), ("r", [outer])]) }
}

// Passes that were drawn apart would seldom agree, so each is a variation of the same steps.
fn draw_script(edit rng: Rng, finished: Size) -> Script {
  choices = List.filled_by(1 + rng.below(3), _ => {
    if rng.chance(0.6) { return pick(edit rng, small_steps) }
    pick(edit rng, [1, -1]) * pick(edit rng, large_steps)
  })

  usual = List.filled_by(1 + rng.below(3), _ => pick(edit rng, choices))
  undoing: List<Int> = if rng.chance(0.3) { [-usual[0]] } else { [] }
  var passes = List.filled(finished + 1, usual + undoing)
  for edit steps in passes {
    if rng.chance(0.1) { steps[rng.below(steps.size)] = pick(edit rng, small_steps) }
    if rng.chance(0.2) { rng.shuffle(edit steps) }
  }

  passes[finished].truncate(pick(edit rng, [0, 0, 1, 2, 4]))
  Script { passes }
}

pub fn Script.finished(self) -> [List<Int>] { @passes[..@passes.size - 1] }
fn Script.steps(self) -> List<Int> { @passes.flat_map(steps => steps) }

pub fn Script.gets_huge(self) -> Bool {
  @passes.any(steps => any count in 1..=steps.size { steps[..count].sum().abs() >= huge })
}

pub fn Script.makes_counter(self) -> Bool {
  if @gets_huge() and Set.of(@steps()).size > 1 { return false }
  first = @finished().first() else return true
  last = @passes[@passes.size - 1]
  stops_short = last.size < first.size and min(first.sum(), 0) <= last.sum() <= max(first.sum(), 0)
  full = if stops_short { @finished() } else { @passes[..] }
  full.all(steps => steps.size == first.size and steps.sum() == first.sum())
}
