import ./compiler
import ./huge_steps { huge_step_model }
import ./machine
import ./plain_watcher { plain_evidence }
import ./random_models { models_in }
import ./tracing { Trace }
import ./updating_models { updating_models_in }

const max_steps = 1500  // This cuts some of the random models short.

fn watch(program: Program) -> List<Evidence> {
  var watcher = Watcher(program, 4)
  _ = machine.run(program, edit watcher, max_steps, _ => {})
  watcher.evidence()
}

// Lists each loop's dependencies, as its index, their kind and the passes of the nearest.
fn charges(source: Str) -> Text {
  program = compiler.compile("var x var y var a[20] var g[5, 5] " + source)
  var found = List<Text>()
  for id, seen in watch(program) {
    for _, sharing in seen.sharing {
      for kind in DependencyKind.all {
        nearest = sharing.sightings(kind).nearest else continue
        found.push(
          "{program.loops[id].index else "while"} {kind.name} {nearest.earlier.pass}-{nearest.later.pass}"
        )
      }
    }
  }

  found.join(", ")
}

test "each kind of dependency is found, at its shortest distance" {
  expect charges(`for i in 0..9 { a[i] = a[i] * x }`) == ""
  expect charges(`for i in 3..9 { a[i] = a[i - 3] }`) == "i flow 1-4"
  expect charges(`for i in 0..9 { a[i] = a[i + 2] }`) == "i anti 1-3"
  expect charges(`for i in 0..9 { a[i % 4] = i }`) == "i output 1-5"
  expect charges(`for i in 0..9 { if i == 0 or i == 5 or i == 7 { x += i } }`) == "i sum 6-8"
}

test "a dependency is charged to its own level" {
  expect charges(`for i in 1..5 { for j in 1..5 { g[i, j] = g[i - 1, j] } }`) == "i flow 1-2"
  expect charges(`for i in 1..5 { for j in 1..5 { g[i, j] = g[i, j - 1] } }`) == "j flow 1-2"
  expect charges(`for i in 1..5 { for j in 1..5 { g[i, j] = g[i - 1, j - 1] } }`) == "i flow 1-2"
  expect charges(`fn f(k) { for j in 0..5 { g[k, j] = g[k - 2, j] } } for i in 2..5 { f(i) }`)
    == "i flow 1-3"
}

test "a later read doesn't hide an earlier one" {
  expect charges(`for i in 0..9 { a[i] = a[i] * a[i + 1] }`) == "i anti 1-2"
  expect charges(
    `for i in 0..2 { for j in 0..3 { for k in 0..4 { let v = x if i + j + k == 6 { x = 1 } } } }`
  ) == "i anti 1-2, j anti 2-3, k anti 3-4"
}

test "a write in the same pass doesn't hide an earlier read" {
  expect charges(`for i in 0..3 { if i == 0 { y = x } x = i }`) == "i anti 1-2, i output 1-2"
}

test "a distant overwrite doesn't hide a nearer one" {
  expect charges(`for i in 0..9 { if i == 0 or i == 6 { let v = x } if i >= 6 { x = i } }`)
    == "i anti 7-8, i output 7-8"
}

test "a variable that's declared in a pass is that pass's own" {
  expect charges(`fn f() { var t t += 1 return t } for i in 0..9 { var w[2] w[0] = w[1] + f() }`)
    == ""
}

test "a loop's uses are those that ran in it, in any run, inner loop or call" {
  source = """
    var x
    fn f(shows) \{ for j in 0..2 \{ x *= 2 if shows \{ print x } } }
    for a in 0..2 \{ f(0) }
    for b in 0..2 \{ f(b) if b > 9 \{ x = 0 } }
    for c in 0..0 * x \{ f(1) }
    """

  uses = watch(compiler.compile(source)).map(seen => seen.uses.get(0) else [])
  expect uses == [[0, 1], [0], [0, 1], []]
}

test "each of many uses is listed once, from however many loops it's reached" {
  callers = `for i in 0..1 { f() } `.repeat(3)
  source = "var x fn f() \{ for j in 0..1 \{ x *= 2 {"x = 1 ".repeat(149)} } } {callers}"
  for seen in watch(compiler.compile(source)) {
    expect seen.uses[0] == List.filled_by(150, site => SiteId(site))
  }
}

test "the stamps give just the evidence that a search of the whole trace does" (batch: u32) {
  set_time_limit(120s)
  updating = updating_models_in(batch).map(model => model.source)
  for source in models_in(batch) + updating + [huge_step_model(batch).source] {
    program = compiler.compile(source)
    var recorder = Trace {}
    _ = machine.run(program, edit recorder, max_steps, _ => {})

    // A trace has no step counts, so the work is only checked against its bounds.
    loops = watch(program)
    expect loops.all(seen => 0 <= 4 * seen.saved_steps <= 3 * seen.steps)
    expect loops.map(seen => Evidence { ..seen, passes: 0, steps: 0, saved_steps: 0 })
      == plain_evidence(program, recorder.events)
  }
}

fn work(source: Str) -> List<(Int, Int, Int)> {
  watch(compiler.compile(source)).map(seen => (seen.passes, seen.steps, seen.saved_steps))
}

test "a run gains no more than its cores and its longest pass allow" {
  // An empty pass takes one step, and so does leaving a loop.
  expect work(`for i in 0..99 {}`) == [(99, 100, 75)]

  // The outer passes take 5 steps and 104.
  expect work(`for i in 0..2 { for j in 0..99 * i {} }`) == [(2, 110, 6), (99, 101, 75)]
}

test "a pass that's cut short counts, but a closing test doesn't" {
  expect work(`for i in 0..9 { if i == 2 { break } }`)[0].0 == 3
  expect work(`var n while n < 3 { n += 1 }`)[0].0 == 3
  expect work(`for i in 0..1e9 {}`)[0].0 == max_steps - 1
}
