// Writes an expression with all of its grouping shown.
fn grouped(expression: Expression) -> Text {
  match expression {
    :number(number) => "{number}"
    :reference(reference) =>
      reference.name.text + reference.indexes.map(index => "[{grouped(index)}]").join("")
    :call(call) => "{call.name.text}({call.arguments.map(grouped).join(", ")})"
    :unary(operator, operand) => "({operator.name} {grouped(operand)})"
    :chain(first, links) => {
      rest = links.map(link => " {link.operator.name} {grouped(link.operand)}")
      "({grouped(first)}{rest.join("")})"
    }
    :all_of(parts) => "({parts.map(grouped).join(" and ")})"
    :any_of(parts) => "({parts.map(grouped).join(" or ")})"
  }
}

fn reading(formula: Str) -> Text {
  statements = parse("x = {formula}")
  :assign(_, value) = statements[0].action else panic("expected an assignment")
  grouped(value)
}

fn complaint(source: Str) -> Text {
  _ = parse(source) catch mistake { return "{mistake.at}: {mistake.message}" }
  "accepted"
}

test "operators have their usual precedence" {
  expect reading("1 + 2 * -3 - 4") == "(1 add (2 multiply (negate 3)) subtract 4)"
  expect reading("not a <= b or c and d") == "((invert (a at_most b)) or (c and d))"
  expect reading("f(a[i, 2], 2.5e-1) % (order + g())")
    == "(f(a[i][2], 0.25) remainder (order add g()))"
}

test "statements need no separators, and comments are skipped" {
  statements = parse("var a[3] # cells\nfor i in 0..3 \{ a[i] += 1 break } print \"a # b\", a[0]")
  expect statements.map(statement => statement.at) == [0, 17, 51]
  expect statements[1].action is :for_loop(_, _, _, body) and body.size == 2
  expect statements[2].action is :print(items) and items[0] == :label("a # b")
}

test "a mistake says where it is" {
  expect complaint("var for") == "4: expected a name"
  expect complaint("x = ") == "4: expected a value"
  expect complaint("x = 1 < 2 < 3") == "10: expected a statement"
  expect complaint("x = {each("1e999", "12ab", "1e")}")
    == "4: this isn't a number that the machine can hold"
  expect complaint("print \"a\nb\"") == "8: expected a closing quote"
  expect complaint("if 1 \{") == "6: expected `}`"
}

test "deep nesting is refused, but a long formula isn't" {
  expect complaint("x = " + each("(", "-", "not ", "a[").repeat(5000))
    .ends_with("nested too deeply")
  expect complaint("if 1 \{".repeat(5000)).ends_with("nested too deeply")
  expect complaint("x = 1" + " + 1".repeat(5000)) == "accepted"
}
