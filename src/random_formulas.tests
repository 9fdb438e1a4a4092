// Writes formulas for tests. Unlike the random models, they have fractions.
import random { Rng }

// `shown` prints its argument and returns it, so the order of the terms can be seen.
const terms: List<Text> = ["0.1", "k / 3", "1e16", "(k - 0.7)", "shown(0.3)", "shown(7)"]

// Returns `s` with terms added and subtracted, in any grouping.
pub fn random_sum(edit rng: Rng) -> Text {
  var formula = "s"
  for _ in 0..=rng.below(5) {
    if rng.chance(0.5) { formula = "({formula})" }
    term = pick(edit rng, terms)
    formula = pick(edit rng, ["{formula} + {term}", "{formula} - {term}", "{term} + {formula}"])
  }

  formula
}

fn pick(edit rng: Rng, choices: List<Text>) -> Text { choices[rng.below(choices.size)] }
