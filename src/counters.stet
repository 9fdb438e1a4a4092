// Follows a loop's possible counters through each of its runs, and drops those that a run moves
// unevenly. For each of them, an open run has one record: a StepCount if its step is a constant,
// or a NamedSteps if it's a name.
import ./code { Counter, VariableId }
import ./named_steps { NamedSteps }
import ./step_count { StepCount }

pub type CounterTracker {
  // The records of all the open runs. The innermost run's are last.
  by_constant: List<StepCount> = [],
  by_name: List<NamedSteps> = [],

  additions: List<Size>,        // How many times each variable has been added to.
  positions: List<List<Size>>,  // Where each variable's records are in `by_name`.
}

// Where one run's records begin.
pub type FirstRecords { by_constant: Size, by_name: Size }

pub fn CounterTracker.new(variables: Size) -> CounterTracker {
  CounterTracker { additions: List.filled(variables, 0), positions: List.filled(variables, []) }
}

pub fn CounterTracker.start_run(edit self, counters: Map<VariableId, Counter>) -> FirstRecords {
  first = FirstRecords { by_constant: @by_constant.size, by_name: @by_name.size }
  for variable, counter in counters {
    match counter.step {
      :constant(_) => @by_constant.push(StepCount(variable, @additions[variable]))
      :name(_, _) => {
        @positions[variable].push(@by_name.size)
        @by_name.push(NamedSteps(variable, @additions[variable]))
      }
    }
  }

  first
}

// An addition is a step in every open run that follows the variable.
pub inline fn CounterTracker.note_addition(edit self, variable: VariableId, amount: F64) {
  @additions[variable] += 1
  for position in @positions[variable] { @by_name[position].add(amount) }
}

pub inline fn CounterTracker.next_pass(edit self, first: FirstRecords) {
  for edit count in @by_constant[first.by_constant..] {
    count.next_pass(@additions[count.variable])
  }

  for edit steps in @by_name[first.by_name..] { steps.next_pass(@additions[steps.count.variable]) }
}

// `counters` are those that the run started with.
pub fn CounterTracker.end_run(
  edit self,
  first: FirstRecords,
  edit counters: Map<VariableId, Counter>,
) {
  for count in @by_constant[first.by_constant..] {
    if not count.ends_evenly(@additions[count.variable]) { counters.swap_remove(count.variable) }
  }

  for steps in @by_name[first.by_name..] {
    variable = steps.count.variable
    _ = @positions[variable].pop()
    if not steps.ends_evenly(@additions[variable]) or steps.may_hide_step() {
      counters.swap_remove(variable)
    } else if steps.has_fraction {
      counters[variable].is_step_whole = false
    }
  }

  @by_constant.truncate(first.by_constant)
  @by_name.truncate(first.by_name)
}
