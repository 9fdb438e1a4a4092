import ./compiler
import ./machine
import ./random_models { models_in, random_model }
import ./watcher { Watcher }

type Scouted { program: Program, ranking: List<Assessment>, output: Text }

fn scout(source: Str) -> Scouted {
  program = compiler.compile(source)
  var watcher = Watcher(program, 4), output = ""
  outcome = machine.run(program, edit watcher, 10_000_000, line => output.add(line))
  expect outcome.is_finished
  Scouted { program, ranking: rank(program, watcher.evidence()), output }
}

// Sums up the assessment of the first loop.
fn judged(source: Str) -> Text {
  scouted = scout("var s var k var t var a[40] var b[40] " + source)
  first = scouted.ranking.first_where(entry => entry.id == 0) else panic("there's no loop")
  findings =
    first.findings.map(found => ", {scouted.program.variables[found.variable].name} {found.role}")
  first.verdict.words + findings.join("").replace(":", "")
}

fn body(text: Str) -> Text { judged("for i in 0..9 \{ {text} }") }

test "a scalar or a shared cell that passes only add to is a sum" {
  expect body(`s = s + a[i]`) == "safe with changes, s sum"
  expect body(`a[i % 3] += b[i]`) == "safe with changes, a sum"
  expect body(`a[20] -= b[i] * a[i]`) == "safe with changes, a sum"
  expect body(`if i % 2 { k += 1 }`) == "safe with changes, k sum"
  expect body(`a[i] += 1`) == "independent"
}

test "a total that a pass looks at or resets isn't a sum" {
  expect body(`s += a[i] b[i] = s`) == "blocked, s obstacle(sum)"
  expect body(`b[i] = s s += a[i]`) == "blocked, s obstacle(flow)"
  expect body(`s += s`) == "blocked, s obstacle(flow)"
  expect body(`s = max(s, a[i]) + 1`) == "blocked, s obstacle(flow)"
  expect body(`s += a[i] if i == 8 { s = 0 }`) == "blocked, s obstacle(sum)"
  expect body(`if i == 0 { s = 0 } s += a[i]`) == "blocked, s obstacle(sum)"
}

test "a scalar isn't a sum if another run of the loop looks at it or sets it" {
  other_use = each(`b[i] = s`, `s = i b[i] = s`, `if i == 3 { s = 0 }`)
  two_uses = "fn f(adds) \{ for i in 0..9 \{ if adds \{ s += i } else \{ {other_use} } } } "
  expect judged(two_uses + each("f(0) f(1)", "f(1) f(0)")) == "blocked, s obstacle(sum)"
  expect judged(two_uses + "f(1) b[0] = s s = 0 f(1)") == "safe with changes, s sum"
}

test "an array isn't a sum if a run adds to any of its cells and also reads or sets that one" {
  expect body(each(`a[i] += b[i] a[20] += a[i]`, `a[0] = 0 a[0] += i a[20] += a[0]`))
    == "blocked, a obstacle(sum)"
}

test "a shared variable that passes only update is a maximum, a minimum or a product" {
  expect body(`s = max(s, a[i])`) == "safe with changes, s reduction(maximum)"
  expect body(`a[i % 3] = min(b[i], a[i % 3])`) == "safe with changes, a reduction(minimum)"
  expect body(`s *= 2 for j in 0..i { s = s / 3 }`) == "safe with changes, s reduction(product)"
  expect body(each(`a[i] *= 2`, `var own own = max(own, i)`)) == "independent"
}

test "an updated array stays an obstacle if any other use of it ran, on any cell" {
  other = each(`t = a[9]`, `a[9] = 0`, `a[9] += 1`, `a[9] *= 2`, `a[0] = max(a[0], a[9])`)
  raising = "a[0] = max(a[0], i) if i == WHEN \{ {other} }"
  expect body(raising.replace("WHEN", "8")) == "blocked, a obstacle(flow)"
  expect body(raising.replace("WHEN", "9")) == "safe with changes, a reduction(maximum)"
}

test "a companion may be set twice, but it can't be read, even to add to it" {
  expect body(`if i >= s { k = 0  s = i  k = i }`)
    == "safe with changes, s reduction(maximum), k companion(0, latest)"
  expect body(`if i > s { s = i  k = k + i }`) == "blocked, s obstacle(flow), k sum"
  expect body(`if i > s { s = i  k = k * i }`) == "blocked, s obstacle(flow), k reduction(product)"
  expect body(`if i > s { s = i  k = i  t = k }`)
    == "blocked, s obstacle(flow), k scratch, t scratch"
}

test "a companion has its target's indexes, and calls nothing of the model's" {
  statement = each(
    `if i > s { s = i  b[i] = i }`,
    `if i > a[0] { a[0] = i  k = i }`,
    `if i > a[0] { a[0] = i  b[i] = i }`,
    `if i > a[0] { a[0] = i  a[i] = i }`,
    `if i > s { s = i  k = same(i) }`,
  )

  expect judged("fn same(x) \{ return x } for i in 0..9 \{ {statement} }").starts_with("blocked")
}

test "two updates can't share a companion, nor a target if either has companions" {
  second = each(`if i > t { t = i  k = i }`, `if 5 > s { s = 5  t = i }`, `if -1 > s { s = -1 }`)
  both = "if i > s \{ s = i  k = i } if i == WHEN \{ {second} }"
  expect body(both.replace("WHEN", "4")).starts_with("blocked, s obstacle(flow)")
  expect body(both.replace("WHEN", "9"))
    == "safe with changes, s reduction(maximum), k companion(0, earliest)"
}

test "where its maximum isn't listed, a companion keeps its own finding" {
  expect body(`s = 0 for j in 0..3 { if j > s { s = j  k = j } }`)
    == "safe with changes, s scratch, k scratch"
  expect body(`var own if i > own { own = i  k = i }`) == "safe with changes, k scratch"
}

test "a `while` loop's test is in the loop, but a `for` loop's bounds aren't" {
  expect judged(`s = 1 while s < 9 { s *= 2 }`) == "blocked, s obstacle(flow)"
  expect judged(`for i in s..s + 9 { s *= 2 }`) == "safe with changes, s reduction(product)"
}

test "a counter may step by a fraction, though its steps round" {
  stepping = `while t < 1 { t += 0.1 k += 1 } print k`
  expect judged(stepping) == "safe with changes, t counter, k counter"
  expect scout("var t var k " + stepping).output == "11"
}

test "a counter may move further in one run than in another" {
  expect judged(`fn f(n) { for i in 0..9 { for j in 0..n { a[k] = i k += 1 } } } f(0) f(1) f(3)`)
    == "safe with changes, k counter"
}

test "a counter can be read only if every pass steps it equally" {
  expect body(`a[k] = 1 k += 2`) == "safe with changes, k counter"
  expect body(`for j in 0..3 { a[k] = 1 k += 1 }`) == "safe with changes, k counter"
  expect body(`for j in 0..i { a[k] = 1 k += 1 }`) == "blocked, k obstacle(flow)"
  expect body("a[i] = k if i != {each(0, 4, 8)} \{ k += 1 }") == "blocked, k obstacle(flow)"
}

test "the pass that leaves a loop may step a counter less often than the others, but not more" {
  expect body(`a[i] = k if i == 8 { break } k += 1`) == "safe with changes, k counter"
  expect body(`a[i] = k k += 1 if i == 8 { break }`) == "safe with changes, k counter"
  expect body(`if i == 8 { k += 1 break } a[i] = k`) == "blocked, k obstacle(anti)"
  expect body(`a[i] = k k += 1 if i == 8 { k += 1 break }`) == "blocked, k obstacle(flow)"
  expect body(`k += 1 if i == 8 { k += 1 break }`) == "safe with changes, k sum"
  expect judged(`fn f() { for i in 0..9 { if i == 8 { k += 1 return } a[i] = k } } f()`)
    == "blocked, k obstacle(anti)"
  expect judged(`fn more() { if t == 9 { k += 1 } return t < 9 } while more() { a[t] = k t += 1 }`)
    == "blocked, t counter, k obstacle(anti)"
}

test "a counter may step by a name, but a sum stays a sum" {
  expect judged(`t = 2 for i in 0..9 { a[k] = 1 k += t }`) == "safe with changes, k counter"
  expect judged(`t = 2 for i in 0..9 { k += t }`) == "safe with changes, k sum"
  expect body(`t = 2 a[k] = 1 k += t`) == "safe with changes, k counter, t scratch"
  expect body(`let d = t + 2 a[k] = 1 k += d`) == "safe with changes, k counter"
}

test "a scalar isn't a counter if a name moves it further in one pass than in another" {
  stepping =
    each(`k += i`, `let d = i % 2 k += d`, `var d = i == 8 k -= d`, `for j in i..i + 2 { k += j }`)
  expect body("a[i] = k {stepping}") == "blocked, k obstacle(flow)"
  expect body(`a[i] = k k += t t += 1`) == "blocked, k obstacle(flow), t counter"
  expect judged(`fn f(d) { k += d } for i in 0..9 { a[i] = k f(i) }`) == "blocked, k obstacle(flow)"
}

test "a counter's named step may change between runs or within a pass, but one uneven run blocks" {
  marching = `fn f(d, slope) { for i in 0..9 { let e = d + slope * i a[i] = k k += e } } `
  expect judged(marching + "f(1, 0) f(2, 0)") == "safe with changes, k counter"
  expect judged(marching + "f(1, 0) f(1, 1) f(1, 0)") == "blocked, k obstacle(flow)"
  expect body(`a[i] = k for j in 0..3 { k += j }`) == "safe with changes, k counter"
}

test "equal steps are equal however they round, and however inner loops group them" {
  grouped = `for j in 0..i { k += t } for j in i..20 { k += t }`
  expect judged("t = 0.1 k = 1e9 for i in 0..20 \{ a[i] = k {grouped} }")
    == "safe with changes, k counter"
}

test "an infinite or huge total of unequal steps keeps a scalar from being a counter" {
  stepping = `fn f(d) { k += d } for i in 0..9 { a[i] = k f(FIRST) f(SECOND) }`
  first = each("1 / 0", "-1 / 0", "1e308", "-6e23")
  model = stepping.replace("FIRST", first)
  expect judged(model.replace("SECOND", each("i", "i / 10"))) == "blocked, k obstacle(flow)"
  expect judged(model.replace("SECOND", first)) == "safe with changes, k counter"
}

test "the pass that leaves a loop may stop short, but it can't change the step" {
  expect judged(`t = 2 for i in 0..9 { a[i] = k k += t if i == 8 { break } k += t }`)
    == "safe with changes, k counter"
  expect judged(`while 1 { let d = min(2, 9 - k) k += d if k == 9 { break } }`)
    == "blocked, k obstacle(flow)"
}

test "scratch is written before it's read" {
  expect body(`t = a[i] b[i] = t * t`) == "safe with changes, t scratch"
  expect body(`t = 0 for j in 0..3 { t += a[j] } b[i] = t`) == "safe with changes, t scratch"
  expect body(`for j in 0..3 { a[j] = i } b[i] = a[1]`) == "safe with changes, a scratch"
  expect body(`a[0] = i a[1] += a[0]`) == "safe with changes, a sum_and_scratch"
  expect body(`if i != 5 { t = a[i] } b[i] = t`) == "blocked, t obstacle(flow)"
  expect body(`if i != 0 { t = a[i] } b[i] = t`) == "blocked, t obstacle(anti)"
}

test "scratch holds no input, in any cell or any run" {
  expect body("a[20] = i {each("b[i] = a[20] * a[i]", "b[i] = a[20] * a[0]", "a[i] += a[20]")}")
    == "blocked, a obstacle(output)"
  setting = `fn f(sets) { for i in 0..9 { if sets { t = i } b[i] = t } } `
  expect judged(setting + each("f(0) f(1)", "f(1) f(0)")) == "blocked, t obstacle(output)"
  expect judged(setting + "f(1) f(1)") == "safe with changes, t scratch"
}

test "an array that holds the loop's results isn't scratch" {
  expect body(`a[i % 3] = i`) == "blocked, a obstacle(output)"
  expect judged(`for i in 0..9 { a[i % 3] = i b[i] = a[i % 3] } print a[0]`)
    == "blocked, a obstacle(output)"
}

test "an array isn't scratch if it has a result in a cell that only one pass wrote" {
  filling = `for i in 1..9 { a[0] = 35 a[i] = a[0] * i } `
  expect judged(filling + each(`print a[5]`, `a[5] += 1`, `for j in 1..9 { s += a[j] }`))
    == "blocked, a obstacle(output)"
  expect judged(`for i in 1..9 { a[0] = 35 a[i] = 0 a[i] += a[0] } print a[5]`)
    == "blocked, a obstacle(output)"
  expect judged(filling + each("", "print a[20]", "a[5] = 0 print a[5]"))
    == "safe with changes, a scratch"
}

test "a total may be read afterward, but not the scratch beside it" {
  adding = `for i in 0..9 { a[0] = i a[1] += a[0] } `
  expect judged(adding + "print a[1]") == "safe with changes, a sum_and_scratch"
  expect judged(adding + "print a[0]") == "blocked, a obstacle(output)"
}

test "a loop that prints, or that a pass can end, needs changes" {
  expect body(each(`print a[i]`, `if a[i] { break }`)) == "safe with changes"
  expect judged(`fn f() { print 1 } for i in 0..9 { f() }`) == "safe with changes"
  expect judged(`while k < 9 { a[k] = 1 k += 1 }`) == "safe with changes, k counter"
  expect judged(`while t < 5 { k += 1 t = k }`) == "blocked, k counter, t obstacle(flow)"
}

test "fewer than two whole passes show nothing" {
  expect judged(
    each(
      `for i in 0..1 { s *= 2 }`,
      `if 0 { for i in 0..9 {} }`,
      `for i in 0..9 { if i { break } s *= 2 }`,
    )
  ) == "no evidence"
}

test "one bad run of a loop blocks it" {
  expect judged(`fn f(d) { for i in 1..9 { a[i] = a[i - d] } } f(0) f(1) f(0)`)
    == "blocked, a obstacle(flow)"
}

test "safe loops are ranked by gain, and then the rest" {
  scouted =
    scout(`var x for i in 0..9 {} for i in 0..999 { x = 1 - x } for i in 0..99 {} for i in 0..9 {}`)
  expect scouted.ranking.map(entry => entry.id) == [2, 0, 3, 1]
}

// The drawn tests would pass without this, and show nothing.
test "the random models have every kind of finding" {
  var seen = Set<(Role, Bool)>()
  for seed in 0..500 {
    for entry in scout(random_model(seed)).ranking {
      for found in entry.findings { seen.add((found.role, entry.verdict.is_safe)) }
    }
  }

  for role in [Role.counter, :sum, :scratch, :sum_and_scratch] { expect seen.has((role, true)) }
  for kind in Reduction.all { expect seen.has((:reduction(kind), true)) }
  for kind in DependencyKind.all { expect seen.has((:obstacle(kind), false)) }
}

fn keeps_last(found: Finding) -> Bool {
  found.role is :scratch | :sum_and_scratch and found.sharing.result_site() is not none
}

// This asks what the user relies on, without any notion of a dependency.
test "a safe loop with only sums and scratch gives the same results backward" (batch: u32) {
  set_time_limit(120s)
  for source in models_in(batch) {
    forward = scout(source)
    for entry in forward.ranking {
      written = forward.program.loops[entry.id]
      if not entry.verdict.is_safe or written.exit_at is not none or written.prints { continue }
      if entry.findings.any(found => found.role is :counter or keeps_last(found)) { continue }

      header = source[written.at..].lines()[0]
      range = header.cut_text(" in ").1?.cut('{').0 else panic("a `for` has a range")
      reversed = header.replace("= ", "= {range.replace("..", " + ")} - 1 - ")
      expect scout(source.replace(header + "\n", reversed + "\n")).output == forward.output
    }
  }
}
