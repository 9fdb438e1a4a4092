import ./parser

fn formula(text: Str) -> Expression {
  :assign(_, value) = parser.parse("x = {text}")[0].action else panic("expected an assignment")
  value
}

test "a set has a cell exactly when it has one that's written alike" {
  indexes: List<Text> = [
    "i", "(i)", "j", "1", "1.0", "1.0000000000000002", "-i", "negate(i)", "not i", "abs(i)",
    "abs[i]", "i + 1", "1 + i", "i - 1", "i + 1 + j", "(i + 1) + j", "i + (1 + j)", "i, j",
    "i and j", "i or j",
  ]

  cells = indexes.map(index => formula("a[{index}]"))

  for cell in cells {
    var set = CellSet(cell)
    for other in cells { expect set.has_all_in(other) == cell.is_like(other) }
  }
}

test "a cell is found among many, in any order and even in an index" (held: List<u8>, other: u8) {
  sum = formula("0" + held.map(index => " + b[a[{index}]]").join(""))
  var set = CellSet(sum)
  for index in held + [other] {
    expect set.has_all_in(formula("a[{index}]")) == held.has(index)
  }
}

test "a cell that the set lacks is noticed beside nested ones that it has" {
  nested = formula("c[b[a[i]], a[j]]")
  var set = CellSet(nested)
  beside = each("X + c[b[a[i]], a[j]]", "c[b[a[i]], a[j]] + X", "b[a[i]] + X + b[a[i]]")
  expect set.has_all_in(formula(beside.replace("X", "a[j]")))
  expect not set.has_all_in(formula(beside.replace("X", each("a[k]", "b[a[j]]"))))
}
