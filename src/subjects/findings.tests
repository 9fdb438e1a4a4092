// What goes for findings of every kind: each is explained, each is true, and the advice works.
import server/scenarios { run_command }
import ../audit { audit_report }
import ../interpreter { interpret }
import ../random_models { models_in }
import ../scouting { expect_report, with_model, with_reports }
import ../scripted_models { every_pair_of_runs, every_script }

table Wording | body: Str            | line: Str {
  anti        | `a[i] = a[i + 3]`    | "reads a[3] at 2:8\n     pass 4 (i = 3) writes a[3] at 2:1\n     distance 3 passes"
  output      | `a[0] = i`           | "obstacle a: passes write the same cell"
  input       | `a[0] = a[9]`        | "it isn't scratch: a pass uses a value from before the loop at 2:8"
  seen_sum    | `s += i a[i] = s`    | "the loop also reads or sets it at 2:15"
  counter     | `s += 1 a[s] = i`    | "counter s: it moves equally"
  scratch     | `s = i a[i] = s`     | "give each a copy, and keep the last one written"
  early_exit  | `if i > 3 { break }` | "exit at 2:12: a pass decides"
  printing    | `print i`            | "keep their lines in order"
  one_pass    | `break`              | "no evidence (1 pass in 1 run)\n   No run finished two passes."
}

test "each kind of finding is explained" with scenarios {
  wording = each(Wording.all)
  with_model("var s var a[20] for i in 0..9 \{\n{wording.body} } print s", () => {
    expect run_command("model").stdout.contains(wording.line)
  })
}

test "a loop that prints or exits early needs changes, and one pass is no evidence" with scenarios {
  source = """
    var a[6] = 1
    for i in 0..3 \{ print "cell", i, a[i] }
    for j in 0..6 \{ if j == 4 \{ break }  a[j] = 2 }
    for k in 0..1 \{ a[k] = 3 }
    """

  expected = """
    cell 0 1
    cell 1 1
    cell 2 1

    This evidence covers only this run of 41 steps.
    Other inputs, sizes or branches may have dependencies that it didn't.

    rank  loop   at    work     gain  verdict
       1  for i  2:1  24.4%   1.00x   safe with changes
       2  for j  3:1  46.3%   1.00x   safe with changes
       3  for k  4:1   7.3%  (1.00x)  no evidence

    Gain is how much the whole model could speed up, with that loop on 1 core.
    It's in parentheses if the loop isn't known to be safe. Work includes inner loops.

    1. for i at 2:1: safe with changes (3 passes in 1 run)
       print: passes can print; keep their lines in order

    2. for j at 3:1: safe with changes (5 passes in 1 run)
       exit at 3:29: a pass decides when the loop ends; find the end before spreading it

    3. for k at 4:1: no evidence (1 pass in 1 run)
       No run finished two passes.
    """

  expect_report(source, "--cores 1", expected)
}

test "a report lists just what passes share, and cites what really happened" (batch: u32)
    with scenarios {
  set_time_limit(120s)
  with_reports(models_in(batch), "", (source, entries) => audit_report(source, entries))
}

test "a report is true of every way that four passes can use a scalar" with scenarios {
  set_time_limit(120s)
  with_reports(every_script(4), "", (source, entries) => audit_report(source, entries))
}

test "a report is true of every pair of ways that two runs can use a cell, read afterward or not"
    with scenarios {
  cell = each("x", "a[0]")
  sources = every_pair_of_runs(cell, each("0", cell))
  with_reports(sources, "", (source, entries) => audit_report(source, entries))
}

test "a safe loop that's changed as advised gives the same results backward" (batch: u32)
    with scenarios {
  set_time_limit(120s)
  with_reports(models_in(batch), "", (source, entries) => {
    in_order = interpret(source).seen
    for entry in entries {
      if entry.is_safe() { expect interpret(source, entry).seen == in_order }
    }
  })
}
