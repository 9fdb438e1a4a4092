// Writes models with one `if` that sets two companions, and notes the cells in each formula. Every
// cell holds 1, so in order only the first pass runs the block. Some indexes are bad in later ones.
import random { Rng }
import ./picking { pick }

pub data WrittenCompanion {
  name: Text,
  has_other_cell: Bool,     // Does a formula that sets it have a cell that the test doesn't?
  set_in_every_pass: Text,  // A model that sets it without the `if`.
}

pub data CompanionModel { source: Text, companions: List<WrittenCompanion> }

type Formula { text: Text, cells: List<Text> = [] }

const opening = """
  var a[4] = 1 var b[4] = 1 var g[4, 4] = 1 var s = 1
  var m = -99 var x var y var ms[4] = -99 var xs[4] var ys[4]
  for i in 0..4
  """

const good_indexes: List<Text> = ["i", "i", "i", "s", "3 - i"]
const bad_indexes: List<Text> = ["i + 1", "3 + i", "i / 2"]

pub fn companion_model(seed: Int) -> CompanionModel {
  var rng = random.new(seed)
  (plural, index) = if rng.chance(0.7) { ("", "") } else { ("s", "[b[i]]") }
  target = Formula {
    text: "m{plural}{index}",
    cells: if index == "" { [] } else { ["ms[b[i]]", "b[i]"] },
  }

  rival = draw_formula(edit rng, good_indexes, 2)
  tested = rival.cells + target.cells
  var block: List<Text> = ["{target.text} = {rival.text}"]
  companions = ["x", "y"].map(letter => {
    formulas = List.filled_by(1 + rng.below(2), _ => {
      if rng.chance(0.3) { rival } else { draw_formula(edit rng, good_indexes + bad_indexes, 1) }
    })

    // Spaces don't keep cells from being written alike.
    sets = formulas.map(formula => "{letter}{plural}{index} = {formula.text.replace("[", "[ ")}")
    block.extend(sets)
    WrittenCompanion {
      name: "{letter}{plural}",
      has_other_cell: formulas.any(formula => formula.cells.any(cell => not tested.has(cell))),
      set_in_every_pass: "{opening} \{ {sets.join("  ")} }",
    }
  })

  rng.shuffle(edit block)
  condition = pick(edit rng, ["{rival.text} > {target.text}", "{target.text} < {rival.text}"])
  CompanionModel { source: "{opening} \{ if {condition} \{ {block.join("  ")} } }", companions }
}

// Its value is 1.
fn draw_formula(edit rng: Rng, indexes: List<Text>, depth: Int) -> Formula {
  if depth == 0 or rng.chance(0.3) {
    index = pick(edit rng, indexes)
    text = pick(edit rng, ["1", "s", "a[{index}]", "a[{index}]", "b[{index}]", "g[i, {index}]"])
    return Formula { text, cells: if text.has('[') { [text] } else { [] } }
  }

  x = draw_formula(edit rng, indexes, depth - 1)
  y = draw_formula(edit rng, indexes, depth - 1)
  form = pick(edit rng, ["(X * Y)", "max(X, -Y)", "(X and Y)", "(not X or Y)", "g[X, Y]"])
  text = form.replace("X", x.text).replace("Y", y.text)
  var cells = x.cells + y.cells
  if form.starts_with("g[") { cells.push(text) }
  Formula { text, cells }
}
