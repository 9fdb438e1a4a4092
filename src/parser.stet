// Reads a model's source by recursive descent. Its lines end with LF. A line break counts as a
// space, except just after `return`.
import scan { Scanner }
import ./arithmetic { Binary }
import ./syntax {
  Action, Branch, Call, Expression, Link, Mistake, Name, PrintItem, Reference, Statement,
}

const digits = ascii_set("0123456789")
const word_bytes = ascii_set_where(c => c is 'a'..='z' | 'A'..='Z' | '0'..='9' | '_')

const keywords: List<Text> = [
  "and", "break", "const", "else", "fn", "for", "if", "in", "let", "not", "or", "print", "return",
  "var", "while",
]

// A symbol comes before any other that it starts with.
const comparisons: List<(Text, Binary)> = [
  ("<=", :at_most),
  ("<", :less),
  (">=", :at_least),
  (">", :greater),
  ("==", :equal),
  ("!=", :unequal),
]

const additions: List<(Text, Binary)> = [("+", :add), ("-", :subtract)]
const products: List<(Text, Binary)> = [("*", :multiply), ("/", :divide), ("%", :remainder)]

const compound_assignments: List<(Text, Binary)> = [
  ("+=", :add),
  ("-=", :subtract),
  ("*=", :multiply),
  ("/=", :divide),
]

pub fn parse(source: Str) -> List<Statement> {
  var input = scan.new(source, scan.Comments { line: "#" })
  parse_model(edit input) catch failure {
    fail match failure {
      scan.ParseError(error) => Mistake { at: error.offset, message: error.message }
      TooDeep(_) => Mistake { at: input.offset(), message: "this is nested too deeply" }
    }
  }
}

fn parse_model(edit input: Scanner) -> List<Statement> {
  var statements = List<Statement>()
  while input.skip_to_token() is not none { statements.push(parse_statement(edit input)) }
  statements
}

fn parse_block(edit input: Scanner) -> List<Statement> {
  input.expect_token("\{")
  var statements = List<Statement>()
  while input.skip_to_token() is some(next) and next != '}' {
    statements.push(parse_statement(edit input))
  }

  input.expect_token("}")
  statements
}

fn parse_statement(edit input: Scanner) -> Statement {
  max_depth 256

  word = next_word(edit input)
  action: Action = match word.text {
    "const" => :constant(parse_name(edit input), parse_definition(edit input))
    "let" => :value(parse_name(edit input), parse_definition(edit input))
    "var" => parse_variable(edit input)
    "fn" => parse_function(edit input)
    "if" => parse_choice(edit input)
    "for" => parse_for(edit input)
    "while" => :while_loop(parse_branch(edit input))
    "break" => :leave_loop
    "return" => parse_return(edit input)
    "print" => parse_print(edit input)
    else => parse_assignment_or_call(edit input, word)
  }

  Statement { at: word.at, action }
}

fn parse_definition(edit input: Scanner) -> Expression {
  input.expect_token("=")
  parse_expression(edit input)
}

fn parse_variable(edit input: Scanner) -> Action {
  name = parse_name(edit input)
  extents = parse_indexes(edit input)
  :variable(
    name,
    extents,
    if input.eat_token("=") { parse_expression(edit input) } else { :number(0.0) },
  )
}

fn parse_function(edit input: Scanner) -> Action {
  name = parse_name(edit input)
  input.expect_token("(")
  var parameters = List<Name>()
  while not input.eat_token(")") {
    if not parameters.is_empty() { input.expect_token(",") }
    parameters.push(parse_name(edit input))
  }

  :function(name, parameters, parse_block(edit input))
}

fn parse_choice(edit input: Scanner) -> Action {
  var branches: List<Branch> = [parse_branch(edit input)]
  while input.eat_keyword("else", word_bytes) {
    if not input.eat_keyword("if", word_bytes) { return :choose(branches, parse_block(edit input)) }
    branches.push(parse_branch(edit input))
  }

  :choose(branches, none)
}

fn parse_branch(edit input: Scanner) -> Branch {
  Branch { condition: parse_expression(edit input), body: parse_block(edit input) }
}

fn parse_for(edit input: Scanner) -> Action {
  index = parse_name(edit input)
  if not input.eat_keyword("in", word_bytes) { fail input.error("expected `in`") }
  from = parse_expression(edit input)
  input.expect_token("..")
  :for_loop(index, from, parse_expression(edit input), parse_block(edit input))
}

fn parse_return(edit input: Scanner) -> Action {
  start = input.offset()
  next = input.skip_to_token()
  ends_line = next is none or input.text_since(start).has('\n')
  if ends_line or next == '}' { return :leave_function(none) }
  :leave_function(parse_expression(edit input))
}

fn parse_print(edit input: Scanner) -> Action {
  var items: List<PrintItem> = [parse_print_item(edit input)]
  while input.eat_token(",") { items.push(parse_print_item(edit input)) }
  :print(items)
}

fn parse_print_item(edit input: Scanner) -> PrintItem {
  if not input.eat_token("\"") { return :value(parse_expression(edit input)) }
  label: Text = input.eat_chars_while(c => c != '"' and not c.is_unsafe_to_print())
  if not input.eat("\"") { fail input.error("expected a closing quote") }
  :label(label)
}

fn parse_assignment_or_call(edit input: Scanner, name: Name) -> Action {
  if not is_name(name.text) { fail input.error_at(name.at, "expected a statement") }
  if input.eat_token("(") { return :call(parse_call(edit input, name)) }
  target = Reference { name, indexes: parse_indexes(edit input) }
  if eat_operator(edit input, compound_assignments) is some(operator) {
    return :compound_assign(target, Link { operator, operand: parse_expression(edit input) })
  }

  :assign(target, parse_definition(edit input))
}

fn parse_expression(edit input: Scanner) -> Expression {
  var choices: List<Expression> = [parse_conjunction(edit input)]
  while input.eat_keyword("or", word_bytes) { choices.push(parse_conjunction(edit input)) }
  if choices.size == 1 { choices.remove(0) } else { :any_of(choices) }
}

fn parse_conjunction(edit input: Scanner) -> Expression {
  var conditions: List<Expression> = [parse_comparison(edit input)]
  while input.eat_keyword("and", word_bytes) { conditions.push(parse_comparison(edit input)) }
  if conditions.size == 1 { conditions.remove(0) } else { :all_of(conditions) }
}

fn parse_comparison(edit input: Scanner) -> Expression {
  max_depth 256

  if input.eat_keyword("not", word_bytes) { return :unary(:invert, parse_comparison(edit input)) }
  left = parse_sum(edit input)
  operator = eat_operator(edit input, comparisons) else return left
  :chain(left, [Link { operator, operand: parse_sum(edit input) }])
}

fn parse_sum(edit input: Scanner) -> Expression {
  first = parse_product(edit input)
  var links = List<Link>()
  while eat_operator(edit input, additions) is some(operator) {
    links.push(Link { operator, operand: parse_product(edit input) })
  }

  if links.is_empty() { first } else { :chain(first, links) }
}

fn parse_product(edit input: Scanner) -> Expression {
  first = parse_factor(edit input)
  var links = List<Link>()
  while eat_operator(edit input, products) is some(operator) {
    links.push(Link { operator, operand: parse_factor(edit input) })
  }

  if links.is_empty() { first } else { :chain(first, links) }
}

fn parse_factor(edit input: Scanner) -> Expression {
  max_depth 256

  if input.eat_token("-") { return :unary(:negate, parse_factor(edit input)) }
  if input.eat_token("(") {
    inner = parse_expression(edit input)
    input.expect_token(")")
    return inner
  }

  if input.skip_to_token() is some('0'..='9') { return :number(parse_number(edit input)) }
  name = next_word(edit input)
  if not is_name(name.text) { fail input.error_at(name.at, "expected a value") }
  if input.eat_token("(") { return :call(parse_call(edit input, name)) }
  :reference(Reference { name, indexes: parse_indexes(edit input) })
}

fn parse_number(edit input: Scanner) -> F64 {
  start = input.offset()
  input.skip_while(digits)
  if not input.rest.starts_with("..") and input.eat(".") { input.skip_while(digits) }
  if input.eat("e") or input.eat("E") { _ = input.eat("-") or input.eat("+") }
  input.skip_while(word_bytes)  // This takes the exponent, and any letters that spoil the number.
  if input.text_since(start).to_float() is some(number) and number.is_finite() { return number }
  fail input.error_at(start, "this isn't a number that the machine can hold")
}

// The opening parenthesis has been read.
fn parse_call(edit input: Scanner, name: Name) -> Call {
  Call { name, arguments: if input.eat_token(")") { [] } else { parse_list(edit input, ")") } }
}

fn parse_indexes(edit input: Scanner) -> List<Expression> {
  if input.eat_token("[") { parse_list(edit input, "]") } else { [] }
}

fn parse_list(edit input: Scanner, closer: Str) -> List<Expression> {
  var items: List<Expression> = [parse_expression(edit input)]
  while input.eat_token(",") { items.push(parse_expression(edit input)) }
  input.expect_token(closer)
  items
}

fn eat_operator(edit input: Scanner, operators: [(Text, Binary)]) -> Binary? {
  for (symbol, operator) in operators {
    if input.eat_token(symbol) { return operator }
  }

  none
}

fn parse_name(edit input: Scanner) -> Name {
  name = next_word(edit input)
  if not is_name(name.text) { fail input.error_at(name.at, "expected a name") }
  name
}

fn next_word(edit input: Scanner) -> Name {
  _ = input.skip_to_token()
  at = input.offset()
  Name { text: input.eat_while(word_bytes), at }
}

fn is_name(word: Str) -> Bool {
  word.get(0) is some(first)
    and not first.is_digit()
    and not keywords.any(keyword => keyword == word)
}
