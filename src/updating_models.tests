// Writes models that are full of updates, and of statements that nearly are. It knows which are
// which because it wrote them, so nothing here recognizes a form. Values often tie.
import random { Rng }
import ./picking { pick }
import ./code { Reduction }

// `M` is the target and `C` is a second cell, where an update owns those mentions. `N` and `D` are
// the same two cells, where it doesn't. `X` is a formula, and `W` differs from pass to pass.
const forms: List<(Reduction?, Text)> = [
  (:maximum, `M = max(M, X)`),
  (:maximum, `M = max(X, max(M, 1))`),
  (:maximum, `if X >= M { M = X }`),
  (:maximum, `if X > M { M = X  C = W }`),
  (:maximum, `if M <= X { C = W  M = X }`),
  (:maximum, `if X >= M { C = 0  M = X  C = W }`),
  (:maximum, `if M < X { C = N  M = X }`),
  (:maximum, `if X > M { M = X  C = D + 1 }`),
  (:maximum, `M = max(N % 3, M)`),
  (:minimum, `M = min(X, M)`),
  (:minimum, `if M > X { M = X }`),
  (:minimum, `if X < M { C = W  M = X }`),
  (:minimum, `if M >= X { M = X  C = W }`),
  (:minimum, `if X <= M { M = X  C = i == 3 and D }`),
  (:product, `M *= X % 3 - 1`),
  (:product, `M = -1 * (M / -1) * -1`),
  (:product, `M *= N % 2`),
  (none, `N = 0 / N`),
  (none, `N = X`),
  (none, `N += X`),
  (none, `print N`),
  (none, `if X > N { N = X  D += W }`),
  (none, `if X > N { N = X } else { D = W }`),
]

// `mentions` and `sets` are offsets in the source, of the target and of the companion.
pub data WrittenUpdate {
  kind: Reduction,
  target: Text,
  companion: Text?,
  tie: Text,
  mentions: List<Size>,
  sets: List<Size>,
}

pub data UpdatingModel { source: Text, updates: List<WrittenUpdate> = [] }

pub fn updating_models_in(batch: u32) -> List<UpdatingModel> {
  List.filled_by(20, i => updating_model(20 * Int(batch) + i))
}

fn updating_model(seed: Int) -> UpdatingModel {
  var rng = random.new(seed), model = UpdatingModel { source: "" }
  outline = """
    var x var y = 1 var z = 3 var t = -1 var a[2] var b[2] = 1 var c[3] = 3
    fn f(j) \{ for i in 0..3 \{
    ?} }
    for j in 0..3 \{
    for i in 0..5 \{
    ??}
    if j == {rng.below(6)} \{ f(j) }
    let i = j
    ?}
    print x, y, z, t, a[0], a[1], b[0], b[1], c[0], c[1]
    """

  for letter in outline.chars {
    if letter != '?' {
      model.source.push_char(letter)
    } else if rng.chance(0.3) {
      model.source.add("if {pick(edit rng, ["i", "j"])} == {rng.below(5)} \{ ")
      model.add_statement(edit rng)
      model.source.add("}\n")
    } else if rng.chance(0.8) {
      model.add_statement(edit rng)
    }
  }

  model
}

fn UpdatingModel.add_statement(edit self, edit rng: Rng) {
  index = pick(edit rng, ["", "", "", "", "[0]", "[i % 2]", "[j % 2]"])
  choices: List<Text> = if index == "" { ["x", "y", "z", "t"] } else { ["a", "b", "c"] }
  names = rng.sample(choices, 2)
  formula =
    pick(edit rng, ["(i + j) % 3", "(2 - i % 4)", "(i * j % 5)", "(i / i)", "(1 / (i % 2))"])
  (kind, form) = forms[rng.below(forms.size)]
  var mentions = List<Size>(), sets = List<Size>()
  for letter in form.chars {
    if letter == 'M' { mentions.push(@source.size) }
    if letter == 'C' { sets.push(@source.size) }
    match letter {
      'M' | 'N' => @source.add(names[0] + index)
      'C' | 'D' => @source.add(names[1] + index)
      'X' => @source.add(formula)
      'W' => @source.add("10 * j + i")
      else => @source.push_char(letter)
    }
  }

  @source.add("\n")
  @updates.push(WrittenUpdate {
    kind: kind else return,
    target: names[0],
    companion: if sets.is_empty() { none } else { names[1] },
    tie: if form.contains(">=") or form.contains("<=") { "latest" } else { "earliest" },
    mentions,
    sets,
  })
}
