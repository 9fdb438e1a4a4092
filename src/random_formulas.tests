// Writes formulas for tests. Unlike the random models, they have fractions.
import random { Rng }
import ./picking { pick }

// `shown` prints its argument and returns it, so the order of the terms can be seen.
const terms: List<Text> = ["0.1", "k / 3", "1e16", "(k - 0.7)", "shown(0.3)", "shown(7)"]

// Returns `s` with terms added and subtracted, in any grouping.
pub fn random_sum(edit rng: Rng) -> Text {
  var formula = "s"
  for _ in 0..=rng.below(5) {
    if rng.chance(0.5) { formula = "({formula})" }
    term = pick(edit rng, terms)
    formula = pick(edit rng, ["{formula} + {term}", "{formula} - {term}", "{term} + {formula}"])
  }

  formula
}

const operators: List<Text> = ["+", "-", "*", "/", "%", "<", "<=", ">", ">=", "==", "!="]

const prefixes: List<Text> = [
  "-", "not ", "abs", "floor", "ceil", "sqrt", "exp", "ln", "sin", "cos",
]

// Returns a formula of numbers alone, with any of the operators and built-in functions.
pub fn random_constant(edit rng: Rng, depth: Int) -> Text {
  if depth == 0 { return pick(edit rng, ["0", "1", "0.1", "3"]) }
  x = random_constant(edit rng, depth - 1)
  y = random_constant(edit rng, depth - 1)
  match rng.below(4) {
    0 => "{pick(edit rng, prefixes)}({x})"
    1 => "{pick(edit rng, ["min", "max", "pow"])}({x}, {y})"
    2 => "{x} {pick(edit rng, ["and", "or"])} {y}"
    else => "({x}) {pick(edit rng, operators)} ({y})"
  }
}
