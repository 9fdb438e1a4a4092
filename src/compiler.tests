import random
import ./interpreter { interpret }
import ./machine
import ./random_formulas { random_constant, random_sum }
import ./random_models { models_in }
import ./tracing { Trace }

// Returns what a model prints, with `;` between the lines, or else what's wrong with it.
fn output(source: Str) -> Text {
  var observer = Trace {}, lines = List<Text>()
  _ = machine.run(compile(source), edit observer, 100_000, line => lines.push(line)) catch mistake {
    return mistake.message
  }

  lines.join(";")
}

test "a formula gives the same answer from constants as from variables" {
  keyword = each("const", "let", "var")
  given = "{keyword} x = 9 {keyword} y = -2 print"
  expect output("{given} x + y * 2 - 1, x / y, y % x, -y") == "4 -4.5 7 2"
  expect output("{given} x < y, x <= 9, x > y, y >= 0, x == 9, x != 9") == "0 1 1 0 1 0"
  expect output("{given} x and y, x and 0, 0 or y, 0 or 0, not x") == "1 0 1 0 0"
  expect output("{given} sqrt(x), abs(y), floor(x / y), ceil(x / y)") == "3 2 -5 -4"
  expect output("{given} min(x, y), max(x, y), pow(y, 3)") == "-2 9 -8"
  expect output("{given} exp(y + 2), ln(x - 8), sin(y + 2), cos(y + 2)") == "1 0 0 1"
}

test "`and` and `or` of constants are constant" {
  expect output("const fine = 1 const both = fine and 2 print both") == "1"
  expect output("const fine = 0 var a[1 + (fine or 1)] print a[1]") == "0"
  expect output("var x const y = {each("1 and x", "x or 1")}")
    == "`y` isn't known until the model runs, so use `let`"
}

test "any formula of numbers can be a constant, and has the value that it means" (seed: u32) {
  var rng = random.new(seed)
  source = "const c = {random_constant(edit rng, each(1..=3))} print c"
  expect [output(source)] == interpret(source).printed
}

test "each cell of an array is separate" {
  expect output(
    "var a[2, 3, 4] = 1 a[1, 0, 3] = 5 a[0, 2, 3] *= 7 a[1, 2, 3] -= 3 print a[1, 0, 3], a[0, 2, 3], a[1, 2, 3], a[0, 0, 0]"
  ) == "5 7 -2 1"
}

test "each index is checked against its own size" {
  expect output("var a[2, 3] a[0, 3] = 1")
    == "an index of `a` is 3, and not a whole number from 0 to 2"
  expect output("var a[2] print a[0.5]")
    == "an index of `a` is 0.5, and not a whole number from 0 to 1"
  expect output("var a[2] print a[-1]")
    == "an index of `a` is -1, and not a whole number from 0 to 1"
}

test "only what's chosen is evaluated" {
  expect output("var a[1] print 0 and a[9], 1 or a[9]") == "0 1"
  expect output(`if 0 { print 1 } else if 2 { print "b", 2 } else { print 3 } print 4`) == "b 2;4"
  expect output(`if 0 { print 1 } else { print 3 }`) == "3"
}

test "a `let` keeps the value that it was given" {
  expect output("var x = 1 let y = x x = 2 print x, y") == "2 1"
}

test "names and sizes are checked" {
  expect output(`if 1 { var x } print x`) == "`x` isn't declared above this point"
  expect output("var x let x = 1") == "`x` is already declared"
  expect output("let x = 1 x = 2") == "`x` isn't a `var`"
  expect output("var a[2] print a") == "`a` takes 1 index"
  expect output("print min(1)") == "`min` takes 2 arguments"
  expect output("var x const y = x") == "`y` isn't known until the model runs, so use `let`"
  expect output("var n = 2 var a[{each("n", "0", "1.5")}]")
    == "`a` needs sizes that are constant whole numbers above 0"
  expect output(each("var a[1e10]", "var a[1e5, 1e5]", "var b[3e9] var a[3e9]"))
    == "`a` doesn't fit in the machine's 32-bit addresses"
}

test "loops run, and `break` leaves the innermost" {
  expect output(`for i in -1..2 { print i } for i in 3..3 { print i }`) == "-1;0;1"
  expect output(`var n = 2 for i in 0..n { n = 9 print i }`) == "0;1"
  expect output(`var x = 1 while x < 9 { x *= 2 } print x`) == "16"
  expect output(`for i in 0..2 { for j in 0..9 { if j > i { break } print i, j } }`)
    == "0 0;1 0;1 1"
}

test "calls don't disturb each other" {
  expect output(`fn less(a, b) { return a - b } print less(9, less(5, 2)) + less(1, 0)`) == "7"
  expect output(`fn show(n) { var a[2] a[1] += n print a[1] } show(3) show(4)`) == "3;4"
  expect output(`fn sign(x) { if x < 0 { return -1 } else { return 1 } } print sign(-4)`) == "-1"
}

test "`return` leaves the function's loops, and no others" {
  var observer = Trace {}
  program = compile(`fn f() { for j in 5..9 { while 1 { return } } } for i in 0..1 { f() }`)
  _ = machine.run(program, edit observer, 100, _ => {})
  expect observer.events == [
    :enter_loop(2, 0),
    :enter_loop(0, 5),
    :enter_loop(1, none),
    :leave_loop(true),
    :leave_loop(true),
    :next_pass,
    :leave_loop(false),
  ]
  expect program.loops.map(each_loop => each_loop.exit_at) == [35, 25, none]
}

test "a `return` only has a value that begins on its line" {
  expect output("fn f() \{ return (\n1) +\n2\n* 3 } print f()") == "7"
  expect output("fn g() \{ return 1 } fn f() \{ return\ng() } print f()")
    == "`f` doesn't always return a value"
  expect output(each("return", "return # 1", "return\n")) == "`return` isn't in a function"
}

test "misplaced control is refused" {
  expect output(`fn f() { break } for i in 0..2 { f() }`) == "`break` isn't in a loop"
  expect output("return 1") == "`return` isn't in a function"
  expect output(`fn f() { f() }`) == "`f` isn't declared above this point"
  expect output(`if 1 { fn f() {} }`) == "`f` has to be declared at the top level"
  expect output(`fn sqrt(x) { return x }`) == "`sqrt` is built in"
  body = each(`if 1 { return 1 }`, `while 1 { if 1 { return } } return 1`)
  expect output("fn f() \{ {body} } print f()") == "`f` doesn't always return a value"
}

test "the limit on nesting counts the loops in calls" {
  deep = `fn f() { ` + `while 0 { `.repeat(31) + "}".repeat(32)
  expect output(deep + `while 0 { f() } print 1`) == "1"
  expect output(deep + `while 0 { while 0 { f() } }`).starts_with("loops can only nest 32 deep")
}

const preamble =
  `var s = 5 var k = 1 var a[3] fn pure() { return 2 } fn bump() { s = 0 k = 2 return 1 } `

fn accumulates(statement: Str) -> Bool {
  compile(preamble + statement).instructions.any(instruction => instruction is :accumulate(_, _))
}

test "a sum is recognized however it's spelled" {
  expect accumulates(each("s += k", "s -= k", "s = s + k - 2", "s = k * 2 + s", "s = s + pure()"))
  expect accumulates("a[abs(-k + 1)] = a[ abs(-k+1) ] + s")
  expect not accumulates(each("s *= 2", "s = k - s", "s = s * 2 + 1", "s = s < 1", "s = k + 1"))
  expect not accumulates(each("a[k + 1] = a[k - 1] + 1", "a[1] = a[2] + 1", "a[k] = a[s] + 1"))
}

test "parentheses don't hide a sum" {
  expect accumulates(each("s = (s + k) + 2", "s = k + (s - 2)", "s = ((k + s) - 1) + k"))
  expect not accumulates(each("s = (s)", "s = k - (s + 2)", "s = (k - s) + 2", "s = (s + k) * 2"))
}

test "recognizing a sum doesn't change its value" {
  expect output(preamble + "s = s + 1 + s print s") == "11"
  expect output(preamble + "s = 9 - k + s - 2 print s") == "11"
  expect output(preamble + "s = s + 1e17 - 1e17 print s") == "0"
  expect output(preamble + "s = s + bump() print s") == "6"
  expect output(preamble + "a[2] = 7 a[k] = bump() + a[k] print a[1]") == "8"
}

test "any grouping of a sum is recognized, and is worked out and rounded as written" (seed: u32) {
  var rng = random.new(seed)
  statements = `fn shown(x) { print x return x } ` + "s = {random_sum(edit rng)} print s"
  expect accumulates(statements)
  expect output(preamble + statements) == interpret(preamble + statements).printed.join(";")
}

test "a compiled model prints what its source means" (batch: u32) {
  set_time_limit(120s)
  for source in models_in(batch) {
    var observer = Trace {}, lines = List<Text>()
    _ = machine.run(compile(source), edit observer, 10_000_000, line => lines.push(line))
    expect lines == interpret(source).printed
  }
}

fn counters_of(body: Str) -> List<Text> {
  program = compile("{preamble} for i in 0..3 \{ {body} print k, a[0] }")
  program.loops[0].counters.keys().map(id => program.variables[id].name)
}

test "a loop's counters are the scalars that it only steps by one constant" {
  expect counters_of(`k += 2 if i { k = k + 2 } s -= 0.5`) == ["k", "s"]
  expect counters_of(
    each("k += 2 * i", "k += 1 k += 2", "k += 1 bump()", "a[0] += 1", "var n n += 1")
  ).is_empty()
}

test "a scalar that a loop only steps by one name, with one sign, is among its counters" {
  name = each("s", "i", "d")
  stepping = each(
    `k += N  k = k + N  k = N + k  k += (N)  k = N + (k + N) + N`,
    `k -= N  for j in 0..2 { k = k - N }`,
  )

  expect counters_of("let d = 2 * s " + stepping.replace("N", name)) == ["k"]
}

test "a cell, a formula, a mix and the scalar itself aren't a counter's step" {
  stepping = each(
    each("k += a[0]", "k += -s", "k += s * 1", "k += pure()", "k = s + s + k", "k = s - k"),
    each("k += s k -= s", "k += s k += i", "k += s k += 5", "k = k + s + 1", "k += s bump()"),
    each("k += k", "k = k + k", "k -= k", "a[0] += s", `k += s if 0 { k = 0 }`),
  )

  expect counters_of(stepping).is_empty()
}

test "a name is known by its declaration, and not by its spelling or its value" {
  expect counters_of(`let d = i  k += d  k += i`).is_empty()
  expect counters_of(`for j in 0..2 { k += j } for j in 0..2 { k += j }`).is_empty()

  functions = `var k fn f(d) { k += d } fn g(d) { k += d } `
  program = compile(functions + `while k { f(1) f(2) } while k { f(1) g(1) }`)
  expect program.loops.map(written => written.counters.size) == [1, 0]
}

test "a function's own name isn't mistaken for one that's declared after the function" {
  program = compile(`var k fn f(p) { let d = p  k += d } let later = k while k { f(1) }`)
  expect program.loops[0].counters[0].is_step_set
}

test "a scalar that steps by a name is only followed in the loops that can read it" {
  program = compile("""
    var k var d
    fn show() \{ print k }
    fn step() \{ k += d }
    fn both() \{ step() show() }
    for i in 0..k \{ step() }
    for i in 0..3 \{ both() }
    for i in 0..3 \{ for j in 0..k \{ step() } }
    """)

  expect program.loops.map(written => written.counters.size) == [0, 1, 1, 0]
}

// Lists the kinds of the updates that a statement has.
fn updates_in(statement: Str) -> Text {
  compile(preamble + statement).updates.map((_, update) => update.kind.name).join(" ")
}

test "a maximum or a minimum is recognized in either order, and nested" {
  (function, kind) = each(("max", "maximum"), ("min", "minimum"))
  statement = each(
    "s = F(s, k)",
    "s = F(k, (s))",
    "s = F(k, F(s, 2))",
    "s = F(F(1, F(k, s)), pure())",
    "a[k + 1] = F(a[k + 1], s)",
  )
  expect updates_in(statement.replace("F", function)) == kind
}

test "a maximum or a minimum isn't recognized if anything else is done to its old value" {
  expect updates_in(each("s = max(s, k) + 1", "s = max(s + 1, k)", "s = max(abs(s), k)")) == ""
  expect updates_in(each("s = min(max(s, 0), 1)", "s = pow(s, 2)", "a[0] = max(a[1], k)")) == ""
}

test "an `if` is an update with any order of comparison, and its target on either side" {
  or_equal = each("", "=")
  raises = each("abs(k) >{or_equal} a[s]", "(a[s] <{or_equal} (abs(k)))")
  lowers = each("abs(k) <{or_equal} a[s]", "a[s] >{or_equal} abs(k)")
  expect updates_in("if {raises} \{ a[s] = abs(k) } if {lowers} \{ a[s] = abs(k) }")
    == "maximum minimum"
  expect updates_in(`if s > k { k = s } if s > k { s = k }`) == "maximum minimum"
  expect updates_in(`if k { } else { if k > s { s = k } }`) == "maximum"
}

test "an `if` isn't an update if it tests, does or calls anything more than an update needs" {
  statement = each(
    `if k != s { s = k }`,
    `if k > s and k { s = k }`,
    `if not k <= s { s = k }`,
    `if k > s + 0 { s = k }`,
    `if k + 1 > s { s = 1 + k }`,
    `if k > a[0] { a[1] = k }`,
    `if k > s { }`,
    `if k > s { s = k  s = k }`,
    `if k > s { s = k  print k }`,
    `if k > s { s = k } else { }`,
    `if k > s { s = k } else if k { }`,
    `if k { } else if k > s { s = k }`,
    `if abs(pure()) > s { s = abs(pure()) }`,
    `if k > a[pure()] { a[pure()] = k }`,
  )

  expect updates_in(statement) == ""
}

test "a product is recognized however it's grouped" {
  expect updates_in(each("s *= k", "s /= k + 1", "s = s * k", "s = k * s / 2")) == "product"
  expect updates_in(each("s = 4 * (s / 2)", "s = 1 / k * (2 * (s))", "s = k % 3 * s")) == "product"
  expect updates_in(each("s = s", "s = s * k + 1", "s = s * k % 3", "s = s % 3 * k")) == ""
  expect updates_in(each("s = k % s * 2", "s = (s + 1) * k", "s = -s * k", "s = s * 2 < 1")) == ""
}

test "a product never divides by its target" {
  expect updates_in(each("s = 2 / s", "s = 2 / (k * s)", "s = 2 / (k / s)", "s /= s")) == ""
  expect updates_in(each("s /= s + 1", "a[0] /= a[1]")) == "product"
}

test "the calls that spoil a sum spoil an update" {
  expect updates_in(each("s = max(s, bump())", "a[k] = a[k] * bump()")) == ""
  expect updates_in("a[pure()] = min(a[pure()], 1)") == ""
  expect updates_in(each("s *= bump()", "a[pure()] /= 2", "a[0] = a[0] * bump()")) == "product"
}

test "sites are numbered in the source's order" (batch: u32) {
  for source in models_in(batch) {
    expect compile(source).sites.map(site => site.at).is_sorted()
  }
}
