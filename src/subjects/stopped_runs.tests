// What a report says when `--max-steps` stops the model early.
import server/scenarios { run_command }
import ../printed_report { read_report }
import ../random_models { models_in }
import ../scouting { sweep, with_model, with_reports }

const unseen_reads = "the model was stopped, so check whether it reads this after the loop"

test "every report says how far its evidence goes" with scenarios {
  with_model(each("", `while 1 {}`, sweep), () => {
    expect run_command("model --max-steps 50").stdout
      .starts_with("This evidence covers only this run")
  })
}

test "a stopped run says so, and half a loop is no evidence" with scenarios {
  with_model(sweep, () => {
    stdout = run_command("model --max-steps 50").stdout
    expect stdout.contains("stopped before its end")
      and stdout.contains("for step at 3:1: no evidence")
  })
}

test "a stopped run doesn't take it that scratch is never read again" with scenarios {
  filling = `var t var c[9] for i in 1..9 { t = i c[0] = 35 c[i] = c[0] * t } `
  with_model(filling + `for j in 0..999 {} print c[5], t`, () => {
    expect run_command("model --max-steps 200").stdout.count(unseen_reads) == 2
    expect run_command("model --max-steps 2000").stdout.count(unseen_reads) == 0
  })
}

test "stopping a model loses no warning that a variable is read after its loop" (
  batch: u32,
  stop: u8,
) with scenarios {
  set_time_limit(120s)
  with_reports(models_in(batch), "--max-steps {Int(stop) + 1}", (source, entries) => {
    for whole in read_report(source, run_command("model").stdout) {
      stopped = entries.first_where(entry => entry.at == whole.at) else panic("a loop is missing")
      for item in stopped.items {
        if item.role == "scratch" and whole.is_read_afterward(item.name) {
          expect stopped.is_read_afterward(item.name) or item.details == [unseen_reads]
        }
      }
    }
  })
}
