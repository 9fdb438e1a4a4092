// Writes small models for tests. They use few cells, so that passes often meet, and they never use
// a bad index.
import random { Rng }

type Author { rng: Rng, indexes: List<Text> = [], names: Int = 0, is_in_function: Bool = true }

// A loop begins as in `for i7 in 0..3 { let j7 = i7`, so that a test can reverse its passes.
// The model ends by printing some of its variables.
pub fn random_model(seed: Int) -> Text {
  var author = Author { rng: random.new(seed) }
  function = author.block(2)
  author.is_in_function = false
  body = author.for_loop(3) + author.block(2)
  results = author.pick(["0", "x, a[0]", "x, y, a[0], a[1], a[2], a[3], b[0], b[1], b[2], b[3]"])
  "var x = 1 var y = 2 var a[4] = 3 var b[4] = 4\nfn f(p) \{\n{function}}\n{body}print {results}"
}

fn Author.pick(edit self, choices: List<Text>) -> Text { choices[@rng.below(choices.size)] }

fn Author.block(edit self, depth: Int) -> Text {
  var text = ""
  for _ in 0..=@rng.below(3) { text.add(@statement(depth) + "\n") }
  text
}

fn Author.statement(edit self, depth: Int) -> Text {
  match @rng.below(if depth == 0 { 11 } else { 20 }) {
    0..=3 => "{@cell()} = ({@value()} * 3 + {@index()}) % 101"
    4 | 5 => "{@cell()} += {@value()} % 7"
    6 | 7 => "{@cell()} += 1"
    8 => "let {@new_name()} = {@cell()}"
    9 => if @is_in_function { "" } else { "f({@index()})" }
    10 => {
      if @indexes.is_empty() or @rng.chance(0.5) { return "" }
      "if {@index()} == 2 \{ {if @is_in_function { "return" } else { "break" }} }"
    }
    11 | 12 => "if {@index()} % 3 == {@rng.below(3)} \{\n{@block(depth - 1)}}"
    13 => {
      count = @new_name()
      "var {count} while {count} < 3 \{\n{@block(depth - 1)}{count} += 1 }"
    }
    else => @for_loop(depth)
  }
}

fn Author.for_loop(edit self, depth: Int) -> Text {
  @names += 1
  header = "for i{@names} in 0..{@rng.below(5)} \{ let j{@names} = i{@names}\n"
  @indexes.push("j{@names}")
  body = @block(depth - 1)
  _ = @indexes.pop()
  "{header}{body}}\n"
}

fn Author.new_name(edit self) -> Text {
  @names += 1
  "n{@names}"
}

fn Author.value(edit self) -> Text {
  if @rng.chance(0.5) { @cell() } else { @index() }
}

fn Author.cell(edit self) -> Text {
  offset = "({@index()} + {@rng.below(3)}) % 4"
  @pick(["x", "y", "a[{offset}]", "a[{offset}]", "b[{offset}]"])
}

fn Author.index(edit self) -> Text {
  other = if @is_in_function { "p" } else { "1" }
  @pick(@indexes + @indexes + [other])
}
