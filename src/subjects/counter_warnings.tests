// A counter's two warnings: that its step isn't whole, and that its step is set during the loop.
import server/scenarios { run_command }
import ../printed_report { rounding, step_is_set }
import ../scouting { expect_report, with_model, with_reports }

type Divisor = Int where 1 <= it <= 10

// Steps `t` by a constant and by a name, in each way that makes a counter, beside a sum. It expects
// the warning just where it's due. The two loops at the end step the same variable by constants of
// their own.
fn expect_warnings(start: Str, step: Str, is_whole: Bool) {
  bodies: List<Text> = [
    `t += d`,
    `t -= d`,
    `t = d + t`,
    `t = t + d + d`,
    `advance()`,
    `for j in 0..10 { advance() }`,
    `t += d  blocker = t - blocker`,
  ]

  // With a name, it would be a sum in any loop that didn't read it.
  (keyword, reading) = each(("const", ""), ("var", "let seen = t"))
  sources: List<Text> = bodies.map(body => """
    {keyword} d = {step} var t = {start} var total var blocker
    fn advance() \{ t += d  {reading} }
    for i in 0..3 \{ {body}  {reading}  if i > 0 \{ total += d } }
    for ones in 0..3 \{ t += 1 }
    for halves in 0..3 \{ t += 0.5 }
    """)

  with_reports(sources, "", (_, entries) => {
    for entry in entries {
      expect entry.lists("counter", "t") and entry.lists("sum", "total") == (entry.index == "i")
      is_due = entry.index == "halves" or (entry.index != "ones" and not is_whole)
      for item in entry.items {
        expect item.details.count(line => line == rounding) == Int(is_due and item.name == "t")
      }
    }
  })
}

test "a clock that steps by 0.1 is listed with a warning" with scenarios {
  source = """
    var t = 0
    var k = 0
    var load[12]
    while t < 1 \{
      load[k] = sin(t)
      k += 1
      t += 0.1
    }
    print k
    """

  expected = """
    11

    This evidence covers only this run of 121 steps.
    Other inputs, sizes or branches may have dependencies that it didn't.

    rank  loop   at    work    gain  verdict
       1  while  4:1  94.2%  4.48x   safe with changes

    Gain is how much the whole model could speed up, with that loop on 8 cores.
    It's in parentheses if the loop isn't known to be safe. Work includes inner loops.

    1. while at 4:1: safe with changes (11 passes in 1 run)
       counter t: it moves equally in every pass; work it out from the pass's number
         its step isn't whole, so that can round differently; check any test or index that uses it
       counter k: it moves equally in every pass; work it out from the pass's number
       exit at 4:1: a pass decides when the loop ends; find the end before spreading it
    """

  expect_report(source, "--cores 8", expected)
}

test "a blocked loop warns of a fractional step, but not of a fractional start or a sum"
    with scenarios {
  source = """
    const dx = 1 / 2
    var x = 10
    var y = 0.25
    var spent
    var a[7]
    for i in 1..7 \{
      x -= dx
      y += 4 * dx
      spent += 0.1 * i
      a[i] = a[i - 1] + x * y
    }
    """

  expected = """
    This evidence covers only this run of 80 steps.
    Other inputs, sizes or branches may have dependencies that it didn't.

    rank  loop   at    work     gain  verdict
       1  for i  6:1  91.3%  (2.58x)  blocked by a

    Gain is how much the whole model could speed up, with that loop on 4 cores.
    It's in parentheses if the loop isn't known to be safe. Work includes inner loops.

    1. for i at 6:1: blocked (6 passes in 1 run)
       obstacle a: a pass reads what an earlier pass wrote
         pass 1 (i = 1) writes a[1] at 10:3
         pass 2 (i = 2) reads a[1] at 10:10
         distance 1 pass, in run 1; the nearest of 5 seen
       counter x: it moves equally in every pass; work it out from the pass's number
         its step isn't whole, so that can round differently; check any test or index that uses it
       counter y: it moves equally in every pass; work it out from the pass's number
       sum spent: passes only add to it; keep a total on each core
    """

  expect_report(source, "--cores 4", expected)
}

test "a counter is warned of exactly when its step isn't whole" (
  start: i8,
  dividend: i32,
  divisor: Divisor,
) with scenarios {
  expect_warnings("{start} / 4", "{dividend} / {divisor}", Int(dividend) % divisor == 0)
}

test "a step of any size can be whole, but an infinite one isn't" with scenarios {
  (step, is_whole) = each(
    ("0", true),
    ("4 * 0.5", true),
    ("1e16", true),
    ("-1e300", true),
    ("1e-300", false),
    ("1 + 1e-15", false),
    ("1e15 + 0.5", false),
    ("1 / 0", false),
  )

  expect_warnings("0", step, is_whole)
}

test "a name is warned of if any run of the loop stepped by a fraction, and only then"
    with scenarios {
  (calls, is_due) = each(("f(0.5) f(1)", true), ("f(1) f(0.5)", true), ("f(1) f(2)", false))
  source = """
    var t var d
    fn advance() \{ t += d }
    fn f(step) \{ d = 0.25  advance()  d = step  for i in 0..3 \{ advance()  print t }  d = 0.25 }
    for outer in 0..2 \{ {calls} }
    """

  with_reports([source], "", (_, entries) => {
    for entry in entries {
      var details: List<Text> = if is_due or entry.index == "outer" { [rounding] } else { [] }
      if entry.index == "outer" { details.push(step_is_set) }
      expect entry.item("counter", "t")?.details == details
    }
  })
}

test "even a run of one pass can bring the warning about rounding" with scenarios {
  with_model(`var t fn f(n, d) { for i in 0..n { t += d print t } } f(1, 0.5) f(3, 1)`, () => {
    expect run_command("model").stdout.count(rounding) == 1
  })
}

test "a recurrence at equilibrium is a counter whose step is set during the loop" with scenarios {
  source = """
    var c = 35
    var feed[8] = 0.5
    var made
    var b[8]
    for i in 0..8 \{
      let dc = 0.1 * (35 - c)
      c += dc
      let q = feed[i]
      made += q
      b[i] = c + made
    }
    print c, made
    """

  expected = """
    35 4

    This evidence covers only this run of 99 steps.
    Other inputs, sizes or branches may have dependencies that it didn't.

    rank  loop   at    work    gain  verdict
       1  for i  5:1  89.9%  3.00x   safe with changes

    Gain is how much the whole model could speed up, with that loop on 4 cores.
    It's in parentheses if the loop isn't known to be safe. Work includes inner loops.

    1. for i at 5:1: safe with changes (8 passes in 1 run)
       counter c: it moves equally in every pass; work it out from the pass's number
         its step is set during the loop; check that it would move equally with other data
       counter made: it moves equally in every pass; work it out from the pass's number
         its step isn't whole, so that can round differently; check any test or index that uses it
         its step is set during the loop; check that it would move equally with other data
    """

  expect_report(source, "--cores 4", expected)
}

test "a step is set during the loop even if its assignment didn't run" with scenarios {
  source = """
    var dt = 2
    var dx = 3
    var time
    var x
    var b[6]
    for i in 0..6 \{
      if time > 100 \{ dt = 1 }
      time += dt
      x += dx
      b[i] = time + x
    }
    print time, x
    """

  expected = """
    12 18

    This evidence covers only this run of 84 steps.
    Other inputs, sizes or branches may have dependencies that it didn't.

    rank  loop   at    work    gain  verdict
       1  for i  6:1  86.9%  1.75x   safe with changes

    Gain is how much the whole model could speed up, with that loop on 2 cores.
    It's in parentheses if the loop isn't known to be safe. Work includes inner loops.

    1. for i at 6:1: safe with changes (6 passes in 1 run)
       counter time: it moves equally in every pass; work it out from the pass's number
         its step is set during the loop; check that it would move equally with other data
       counter x: it moves equally in every pass; work it out from the pass's number
    """

  expect_report(source, "--cores 2", expected)
}

test "a step can be set during an outer loop, and not during the inner one" with scenarios {
  source = """
    var widths[3] = 2
    var x
    var place[3, 4]
    for v in 0..3 \{
      let width = widths[v]
      for c in 0..4 \{ x += width  place[v, c] = x }
    }
    print x
    """

  expected = """
    24

    This evidence covers only this run of 84 steps.
    Other inputs, sizes or branches may have dependencies that it didn't.

    rank  loop   at    work    gain  verdict
       1  for c  6:3  75.0%  1.56x   safe with changes
       2  for v  4:1  90.5%  1.45x   safe with changes

    Gain is how much the whole model could speed up, with that loop on 2 cores.
    It's in parentheses if the loop isn't known to be safe. Work includes inner loops.

    1. for c at 6:3: safe with changes (12 passes in 3 runs)
       counter x: it moves equally in every pass; work it out from the pass's number

    2. for v at 4:1: safe with changes (3 passes in 1 run)
       counter x: it moves equally in every pass; work it out from the pass's number
         its step is set during the loop; check that it would move equally with other data
    """

  expect_report(source, "--cores 2", expected)
}

test "a step is set during the loop wherever that declares it or can assign to it" with scenarios {
  setting: List<Text> = [
    `let own = d  t += own`,
    `var own = 2  t -= own`,
    `for j in 0..2 { t += j }`,
    `by_parameter(2)`,
    `by_local()`,
    `t += d  d += 0`,
    `t += d  if 0 { retune_later() }`,
    `t += d  for j in 0..retune() {}`,
    `t += local  local = 2`,
  ]

  fixed: List<Text> = [
    `t += 2`,
    `let own = 1 + 1  t += own`,
    `t += d  local = d`,
    `t += local`,
    `t += outer`,
    `t += copied  d = 2`,
    `t += p  ignore(1)`,
    `by_global()`,
  ]

  (bodies, is_set) = each((setting, true), (fixed, false))
  header = each(`for i in 0..retune() {`, `var i while i < 3 { i += 1`)
  sources: List<Text> = bodies.map(body => """
    var t var d = 2 let copied = d
    fn by_global() \{ t += d }
    fn by_parameter(p) \{ t += p }
    fn by_local() \{ var local = 2  t += local }
    fn ignore(p) \{}
    fn retune() \{ d = 2  return 3 }
    fn retune_later() \{ retune() }
    fn march(p) \{ for outer in 1..2 \{ var local = 2  {header}  {body}  print t } } }
    march(2)
    """)

  with_reports(sources, "", (_, entries) => {
    entry = entries.first_where(one => one.passes == 3) else panic("the loop is missing")
    expect entry.item("counter", "t")?.details.has(step_is_set) == is_set
  })
}

test "a `while` loop's test can set a step" with scenarios {
  with_model(`var t var d fn more() { d = 2  return t < 9 } while more() { t += d }`, () => {
    expect run_command("model").stdout.count(step_is_set) == 1
  })
}
