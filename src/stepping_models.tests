// Writes models that step `t` by names whose values may change, and notes how each loop assigns to
// it. Their values are multiples of a half, so nothing rounds.
import random { Rng }
import ./picking { pick }
import ./audit { follows_pass_number }
import ./interpreter { Run, Touch }

pub data SteppingModel {
  source: Text,
  with_formulas: Text,        // The same, but with `dt * 1` for a step of `dt`, and so on.
  named_loops: List<Text>,    // The indexes of the loops that only step `t` by one name and sign.
  setting_loops: List<Text>,  // Those of them that declare that name, or can assign to it.
}

type Author {
  rng: Rng,
  usual_step: Text,  // A sign and a name, such as `- dt`.
  open_loops: List<Text> = [],
  steps: Map<Text, Set<Text>> = Map(),   // By each loop's index.
  set_names: Set<(Text, Text)> = Set(),  // A loop's index, and a name that it declares or assigns.
  names: Int = 0,
}

const named_steps: List<Text> = [
  "+ dt", "- dt", "+ gap", "- gap", "+ r", "+ i", "+ own", "- own", "+ p",
]

pub fn stepping_model(seed: Int) -> SteppingModel {
  var author = Author { rng: random.new(seed), usual_step: "", open_loops: ["r", "i"] }
  author.usual_step = pick(edit author.rng, named_steps)
  author.set_names.add(("r", "r"))
  for name in ["i", "own"] { author.note_set(name) }
  after_run = pick(edit author.rng, ["", "", "dt += 0.5", "print t"])
  if after_run.starts_with("dt") { author.set_names.add(("r", "dt")) }

  dt = pick(edit author.rng, ["0", "2", "-1", "0.5"])
  marked = """
    var t = 0.5 var dt = {dt} var cells[1] = 2 let gap = dt + 1
    fn advance(p) \{ t += p@ }
    fn also_advance(p) \{ t += p@ }
    fn look() \{ return t }
    fn retune(p) \{ dt = p }
    for r in 0..{1 + author.rng.below(3)} \{
    for i in 0..{pick(edit author.rng, ["2", "3", "4", "1 + r"])} \{
    let own = dt * 0 + {author.value()}
    {author.block()}}
    {after_run} }
    print t
    """

  author.steps.retain((_, steps) => steps.size == 1 and not steps.has("other"))
  SteppingModel {
    source: marked.replace("@", ""),
    with_formulas: marked.replace("@", " * 1"),
    named_loops: author.steps.keys(),
    setting_loops: author.steps.filter_map((index, steps) => {
      if steps.any(step => author.set_names.has((index, step[2..]))) { index } else { none }
    }),
  }
}

fn Author.new_name(edit self) -> Text {
  @names += 1
  "n{@names}"
}

fn Author.note_set(edit self, name: Str) {
  for index in @open_loops { @set_names.add((index, name)) }
}

fn Author.value(edit self) -> Text {
  pick(edit @rng, @open_loops + ["1", "-2", "1.5", "r / 2", "(i == 2)"])
}

fn Author.block(edit self) -> Text {
  var text = ""
  for _ in 0..2 + @rng.below(3) { text.add(@statement() + "\n") }
  text
}

fn Author.statement(edit self) -> Text {
  condition = "{pick(edit @rng, @open_loops)} == {@rng.below(5)}"
  match @rng.below(13) {
    0..=3 => "let {@new_name()} = {pick(edit @rng, ["t", "look()"])}"
    4 => {
      @note_set("dt")
      value = @value()
      pick(edit @rng, ["dt = {value}", "retune({value})"])
    }
    5 => "if {condition} \{ {@statement()} }"
    6 => "if {condition} \{ break }"
    7 if @open_loops.size < 4 => {
      index = @new_name()
      @open_loops.push(index)
      body = @block()
      _ = @open_loops.pop()
      "for {index} in 0..{pick(edit @rng, ["2", "3", "i"])} \{\n{body}}"
    }
    else => @assignment()
  }
}

fn Author.assignment(edit self) -> Text {
  step: Text = if @rng.chance(0.85) {
    @usual_step
  } else {
    pick(edit @rng, named_steps + ["+ other p", "other", "other"])
  }

  for index in @open_loops { @steps.get_or_insert(index, Set()).add(step) }
  name = step[2..]
  if name is "p" | "other p" { @note_set(name) }
  match step[..] {
    "other" => pick(edit @rng, ["t += 2", "t += cells[0]", "t += -dt", "t = dt"])
    "+ p" => "advance({@value()})"
    "+ other p" => "also_advance({@value()})"
    _ if step.starts_with("-") => pick(edit @rng, ["t -= {name}@", "t = t - {name}@"])
    else => pick(edit @rng, ["t += {name}@", "t = t + {name}@", "t = {name}@ + t"])
  }
}

// Goes by the values that `t` held. A pass that makes all its steps has to go all the way.
pub fn moves_equally(run: Run) -> Bool {
  history = run.touches.filter(touch => touch.cell.name == "t")
  if history.is_empty() { return true }
  first = steps_in(run, 1)
  last = steps_in(run, run.passes)
  follows_pass_number(history, run.passes)
    and every pass in 1..run.passes { steps_in(run, pass).size == first.size }
    and (last.size < first.size or (last.size == first.size and last.sum() == first.sum()))
}

pub fn has_fractional_step(run: Run) -> Bool {
  any pass in 1..=run.passes { steps_in(run, pass).any(step => step.round() != step) }
}

pub fn has_equal_steps(run: Run) -> Bool {
  steps = List.filled_by(run.passes, i => i + 1).flat_map(pass => steps_in(run, pass))
  steps.all(step => step == steps[0])
}

// Each write of `t` has to follow a read of it.
fn steps_in(run: Run, pass: Int) -> List<F64> {
  own = run.touches.filter(touch => touch.cell.name == "t" and touch.pass == pass)
  var steps = List<F64>()
  for i, touch in own {
    if touch.writes { steps.push(touch.value - own[i - 1].value) }
  }

  steps
}
