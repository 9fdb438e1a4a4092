// Writes small models for tests. They use few cells, so that passes often meet, and they never use
// a bad index. Their values are small whole numbers, so a sum is the same in any order.
import random { Rng }
import ./picking { pick }
import ./scripted_models { scripted_model }

type Form =
  | set
  | add
  | nearly_add
  | scale
  | raise
  | lower
  | step
  | step_and_read
  | read
  | set_and_read
  | fill
  | own_variable
  | call
  | exit
  | print

type Author {
  rng: Rng,
  forms: List<Form>,
  indexes: List<Text> = [],
  names: Int = 0,
  writing: Routine = :g,
}

// `g` returns a value, and `f` doesn't. Each part of a model can call those before it.
type Routine = g | f | top_level

const declarations = "var x = 1 var y = 2 var a[4] = 3 var b[4] = 4 var m[2, 3] = 5"
const array_cells = "a[0], a[1], a[2], a[3], b[0], b[1], b[2], b[3]"
const table_cells = "m[0, 0], m[0, 1], m[0, 2], m[1, 0], m[1, 1], m[1, 2]"

// The models that one case of a drawn test tries.
pub fn models_in(batch: u32) -> List<Text> {
  seeds = List.filled_by(10, i => 10 * Int(batch) + i)
  seeds.map(random_model) + seeds.map(scripted_model)
}

// A loop begins as in `for i7 in 0..3 { let j7 = i7`, so that a test can reverse its passes.
// The model ends by printing some of its variables.
pub fn random_model(seed: Int) -> Text {
  // A model that has every form seldom has a safe loop, so most have just a few.
  var rng = random.new(seed)
  count = if rng.chance(0.25) { Form.all.size } else { 2 + rng.below(3) }
  forms = rng.sample(Form.all, count)

  var author = Author { rng, forms }
  g = "fn g(p) \{\n{author.statement(1)}\nreturn {author.value()} }"
  author.writing = :f
  f = "fn f(p) \{\n{author.block(2)}}"
  author.writing = :top_level
  body = author.for_loop(3) + author.block(2)
  results =
    pick(edit author.rng, ["0", "x, a[0]", "y, a[2], b[3]", "x, y, {array_cells}, {table_cells}"])
  "{declarations}\n{g}\n{f}\n{body}print {results}"
}

fn Author.block(edit self, depth: Int) -> Text {
  var text = ""
  for _ in 0..=@rng.below(3) { text.add(@statement(depth) + "\n") }
  text
}

fn Author.statement(edit self, depth: Int) -> Text {
  match @rng.below(if depth == 0 { 11 } else { 20 }) {
    0..=8 => @simple_statement()
    9 | 10 => "if {@condition()} \{ {@simple_statement()} }"
    11 => "if {@condition()} \{\n{@block(depth - 1)}}"
    12 => "if {@condition()} \{\n{@block(depth - 1)}} else \{ {@simple_statement()} }"
    13 => {
      count = @new_name()
      also = if @rng.chance(0.7) { "" } else { "{@value()} % 5 and " }
      "var {count} while {also}{count} < 3 \{\n{@block(depth - 1)}{count} += 1 }"
    }
    else => @for_loop(depth)
  }
}

fn Author.simple_statement(edit self) -> Text {
  cell = @cell()
  scalar = pick(edit @rng, ["x", "y"])
  term = "{@value()} % 7"
  form = @forms[@rng.below(@forms.size)]
  match form {
    :set => "{cell} = ({@value()} * 3 + {@index()}) % 101"
    :add => @addition(cell, term)
    :nearly_add => pick(edit @rng, [
      "{cell} = {term} - {cell}",
      "{cell} = {@cell()} + {term}",
      "{cell} = {cell} % 5 + {term}",
      "{cell} = {cell} + {cell} % 7",
      "{cell} = {cell} * -1",
    ])
    :scale => pick(edit @rng, ["{cell} *= {@value()} % 3 - 1", "{cell} *= -1", "{cell} /= -1"])
    :raise => @extreme("max", ">", cell, term)
    :lower => @extreme("min", "<", cell, term)
    :step => @step(cell)
    :step_and_read =>
      pick(edit @rng, ["{@step(scalar)} {@read(scalar)}", "{@read(scalar)} {@step(scalar)}"])
    :read => @read(cell)
    :set_and_read => "{cell} = {@index()} {@read(cell)}"
    :fill => {
      array = pick(edit @rng, ["a", "b"])
      "{array}[0] = {@index()} {array}[1 + {@offset(3)}] {pick(edit @rng, ["=", "+="])} {array}[0]"
    }
    :own_variable => {
      name = @new_name()
      "var {name} = {@index()} {@step(name)} {@read(name)}"
    }
    :call => if @writing is :top_level { "f({@index()})" } else { "" }
    :exit => @exit(scalar)
    :print => "print {@value()}"
  }
}

fn Author.addition(edit self, cell: Str, term: Str) -> Text {
  pick(edit @rng, [
    "{cell} += {term}",
    "{cell} += {term}",
    "{cell} -= {term}",
    "{cell} = {cell} + {term}",
    "{cell} = {cell} - {term} + 1",
    "{cell} = {term} + {cell}",
    "{cell} = {term} + ({cell} - 1)",
  ])
}

fn Author.extreme(edit self, function: Str, beats: Str, cell: Str, term: Str) -> Text {
  pick(edit @rng, [
    "{cell} = {function}({cell}, {term})",
    "{cell} = {function}({term}, {function}(3, {cell}))",
    "if {term} {beats} {cell} \{ {cell} = {term} }",
  ])
}

// Passes that take different branches step it equally often, though perhaps not equally far.
fn Author.step(edit self, cell: Str) -> Text {
  amount = pick(edit @rng, ["1", "1", "1", "2"])
  step = @addition(cell, amount)
  if @rng.chance(0.9) { step } else { "if {@condition()} \{ {step} } else \{ {cell} += 1 }" }
}

fn Author.read(edit self, cell: Str) -> Text { "let {@new_name()} = {cell}" }

// The pass that leaves may step a counter on its way out.
fn Author.exit(edit self, counter: Str) -> Text {
  if @indexes.is_empty() { return "" }
  leave = pick(edit @rng, [
    "break",
    match @writing {
      :g => "return 1"
      :f => "return"
      :top_level => "break"
    },
  ])
  last_step = if @rng.chance(0.3) { @step(counter) } else { "" }
  "if {@index()} == 2 \{ {last_step} {leave} }"
}

fn Author.for_loop(edit self, depth: Int) -> Text {
  @names += 1
  first = pick(edit @rng, ["0", "0", "1", "-2", "7", @index()])
  end = if @rng.chance(0.15) { "{@index()} % 5" } else { "{first} + {@rng.below(5)}" }
  header = "for i{@names} in {first}..{end} \{ let j{@names} = i{@names}\n"
  @indexes.push("j{@names}")
  body = @block(depth - 1)
  _ = @indexes.pop()
  "{header}{body}}\n"
}

fn Author.new_name(edit self) -> Text {
  @names += 1
  "n{@names}"
}

fn Author.condition(edit self) -> Text {
  plain = "{@index()} % 3 == {@rng.below(3)}"
  if @rng.chance(0.8) {
    plain
  } else {
    "{plain} {pick(edit @rng, ["and", "or not"])} {@value()} % 2"
  }
}

fn Author.value(edit self) -> Text {
  match @rng.below(10) {
    0 if @writing is not :g => "g({@value()} % 4)"
    0..=4 => @cell()
    else => @index()
  }
}

fn Author.cell(edit self) -> Text {
  match @rng.below(6) {
    0 => "x"
    1 => "y"
    2 | 3 => "a[{@offset(4)}]"
    4 => "b[{@offset(4)}]"
    else => "m[{@offset(2)}, {@offset(3)}]"
  }
}

// An offset may be read from memory, or come from a call.
fn Author.offset(edit self, extent: Int) -> Text {
  base = if @rng.chance(0.2) { @value() } else { @index() }
  "({base} + {@rng.below(3)}) % {extent}"
}

fn Author.index(edit self) -> Text {
  other = if @writing is :top_level { "1" } else { "p" }
  pick(edit @rng, @indexes + @indexes + [other])
}
