// Lays a model out afresh, in ways that shouldn't change what it prints.
import random { Rng }
import ./picking { pick }

const spaces: List<Text> = [" ", "  ", "\t"]

// Each of these would print if it ran.
const skipped: List<Text> = [
  `shout()`,
  `print 0`,
  `spare = shout()`,
  `spare += shout()`,
  `let unused = shout()`,
  `if shout() { }`,
  `for unused in 0..1 { shout() }`,
]

// Breaks lines anywhere but between a `return` and its value, and puts a statement on a line below
// each `return` that has none. The source can't have comments or labels.
pub fn lay_out(source: Str, seed: Int) -> Text {
  var rng = random.new(seed), text = `var spare fn shout() { print "it ran" return 1 } `
  spaced = source.replace("(", " ( ").replace("[", " [ ").replace("}", " } ")
  words = spaced.words().list()
  for i, word in words {
    text.add(word)
    if word == "return" and words[i + 1] == "}" {
      text.add(line_break(edit rng))
      text.add(pick(edit rng, skipped))
    } else if word == "return" or rng.chance(0.5) {
      text.add(pick(edit rng, spaces))
    } else {
      text.add(line_break(edit rng))
    }
  }

  text
}

fn line_break(edit rng: Rng) -> Text {
  var text = ""
  for _ in 0..=rng.below(2) {
    text.add(pick(edit rng, spaces + ["", "#", " # 1", "# return"]))
    text.add(pick(edit rng, ["\n", "\r\n", "\r"]))
  }

  text
}
