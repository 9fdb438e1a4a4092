// What a report says when `--max-steps` stops the model early.
import server/scenarios { run_command }
import ../printed_report { read_report }
import ../random_models { models_in }
import ../scouting { expect_report, sweep, with_model, with_reports }

const unseen_reads = "the model was stopped, so check whether it reads this after the loop"

test "a stopped run reports on the loops that ran, and has no evidence on the rest" with scenarios {
  source = """
    var t
    var b[4]
    for hour in 0..100 \{
      for i in 0..4 \{ t = i + hour  b[i] = t }
    }
    for k in 0..4 \{ print b[k] }
    """

  expected = """
    This evidence covers only this run of 45 steps, which was stopped before its end.
    Other inputs, sizes or branches may have dependencies that it didn't.

    rank  loop      at    work     gain  verdict
       1  for i     4:3  80.0%   1.50x   safe with changes
       2  for hour  3:1  91.1%  (1.61x)  blocked by b
       3  for k     6:1   0.0%  (1.00x)  no evidence

    Gain is how much the whole model could speed up, with that loop on 2 cores.
    It's in parentheses if the loop isn't known to be safe. Work includes inner loops.

    1. for i at 4:3: safe with changes (7 passes in 2 runs)
       scratch t: passes write it before any read; give each a copy
         the model was stopped, so check whether it reads this after the loop

    2. for hour at 3:1: blocked (2 passes in 1 run)
       obstacle b: passes write the same cell, so their order decides its value
         pass 1 (hour = 0) writes b[0] at 4:33
         pass 2 (hour = 1) writes b[0] at 4:33
         distance 1 pass, in run 1; the nearest of 3 seen
       scratch t: passes write it before any read; give each a copy
         the model was stopped, so check whether it reads this after the loop

    3. for k at 6:1: no evidence (0 passes in 0 runs)
       No run finished two passes.
    """

  expect_report(source, "--max-steps 40 --cores 2", expected)
}

test "every report says how far its evidence goes" with scenarios {
  with_model(each("", `while 1 {}`, sweep), () => {
    expect run_command("model --max-steps 50").stdout
      .starts_with("This evidence covers only this run")
  })
}

test "a stopped run says so, and half a loop is no evidence" with scenarios {
  with_model(sweep, () => {
    stdout = run_command("model --max-steps 50").stdout
    expect stdout.contains("stopped before its end")
      and stdout.contains("for step at 3:1: no evidence")
  })
}

test "a stopped run doesn't take it that scratch is never read again" with scenarios {
  filling = `var t var c[9] for i in 1..9 { t = i c[0] = 35 c[i] = c[0] * t } `
  with_model(filling + `for j in 0..999 {} print c[5], t`, () => {
    expect run_command("model --max-steps 200").stdout.count(unseen_reads) == 2
    expect run_command("model --max-steps 2000").stdout.count(unseen_reads) == 0
  })
}

test "stopping a model loses no warning that a variable is read after its loop" (
  batch: u32,
  stop: u8,
) with scenarios {
  set_time_limit(120s)
  with_reports(models_in(batch), "--max-steps {Int(stop) + 1}", (source, entries) => {
    for whole in read_report(source, run_command("model").stdout) {
      stopped = entries.first_where(entry => entry.at == whole.at) else panic("a loop is missing")
      for item in stopped.items {
        if item.role == "scratch" and whole.is_read_afterward(item.name) {
          expect stopped.is_read_afterward(item.name) or item.details == [unseen_reads]
        }
      }
    }
  })
}
