import ./code { Loop, Site, Variable }
import ./tracing { Trace }

// This is `for i in 0..end { a[i] += 7 } print "a[1] is", a[1]`, where `a` is at addresses 1 and 2.
fn adding_loop(end: F64) -> Program {
  Program {
    instructions: [
      :start_for(0, 0, 1, 3),
      :accumulate(2, Place { base: 1, size: 2, offset: 0, site: 0 }),
      :repeat_for(0, 1, 1),
      :leave_loop(false),
      :load(0, Place { base: 1, size: 2, offset: 3, site: 1 }),
      :print(0),
      :halt,
    ],
    registers: [0.0, end, 7.0, 1.0],
    variables: [Variable { name: "a", base: 1, size: 2, extents: [2] }],
    sites: [Site { variable: 0, at: 18 }, Site { variable: 0, at: 47 }],
    loops: [Loop { at: 0 }],
    printed_lines: [[:label("a[1] is"), :value(0)]],
    memory_size: 3,
  }
}

test "the observer sees each pass and access in order" {
  var observer = Trace {}, output = ""
  outcome = run(adding_loop(2.0), edit observer, 100, line => output.add(line))
  expect outcome == Outcome { steps: 9, is_finished: true }
  expect output == "a[1] is 7"
  expect observer.events == [
    :enter_loop(0, 0),
    :accumulate(1, 0, 7.0),
    :next_pass,
    :accumulate(2, 0, 7.0),
    :next_pass,
    :leave_loop(false),
    :load(2, 1),
  ]
}

test "a run that's stopped leaves its loops" {
  var observer = Trace {}
  expect run(adding_loop(2.0), edit observer, 2, _ => {})
    == Outcome { steps: 3, is_finished: false }
  expect observer.events
    == [:enter_loop(0, 0), :accumulate(1, 0, 7.0), :next_pass, :leave_loop(true)]
}

test "a bad index or bound is the model's mistake" {
  var observer = Trace {}
  expect run(adding_loop(3.0), edit observer, 100, _ => {}) fails Mistake { at: 18, .. }
  expect run(adding_loop(each(1.5, 1e300, F64.nan())), edit observer, 100, _ => {}) fails Mistake {
    at: 0,
    ..,
  }
}
