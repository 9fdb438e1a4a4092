// Follows a loop's possible counters through each of its runs, and drops those that a run moves
// unevenly. For each of them, an open run has one record: a StepCount if its step is a constant,
// or a NamedSteps if it's a name.
import ./code { Counter, VariableId }
import ./named_steps { NamedSteps }
import ./step_count { StepCount }

pub type CounterTracker {
  // The records of all the open runs. The innermost run's are last.
  by_constant: List<StepCount> = [],
  by_name: List<NamedSteps> = [],

  variables: List<TrackedVariable>,
}

// Every addition needs both of these, so they're kept together.
type TrackedVariable {
  additions: Size = 0,         // How many times the variable has been added to.
  positions: List<Size> = [],  // Where its records are in `by_name`.
}

// Where one run's records begin.
pub type FirstRecords { by_constant: Size, by_name: Size }

pub fn CounterTracker.new(variables: Size) -> CounterTracker {
  CounterTracker { variables: List.filled(variables, TrackedVariable {}) }
}

pub fn CounterTracker.start_run(edit self, counters: Map<VariableId, Counter>) -> FirstRecords {
  first = FirstRecords { by_constant: @by_constant.size, by_name: @by_name.size }
  for variable, counter in counters {
    match counter.step {
      :constant(_) => @by_constant.push(StepCount(variable, @variables[variable].additions))
      :name(_, _) => {
        @variables[variable].positions.push(@by_name.size)
        @by_name.push(NamedSteps(variable, @variables[variable].additions))
      }
    }
  }

  first
}

// An addition is a step in every open run that follows the variable.
pub inline fn CounterTracker.note_addition(edit self, variable: VariableId, amount: F64) {
  edit tracked = @variables[variable]
  tracked.additions += 1
  for position in tracked.positions { @by_name[position].add(amount) }
}

pub inline fn CounterTracker.next_pass(edit self, first: FirstRecords) {
  for edit count in @by_constant[first.by_constant..] {
    count.next_pass(@variables[count.variable].additions)
  }

  for edit steps in @by_name[first.by_name..] {
    steps.next_pass(@variables[steps.count.variable].additions)
  }
}

// `counters` are those that the run started with.
pub fn CounterTracker.end_run(
  edit self,
  first: FirstRecords,
  edit counters: Map<VariableId, Counter>,
) {
  for count in @by_constant[first.by_constant..] {
    if not count.ends_evenly(@variables[count.variable].additions) {
      counters.swap_remove(count.variable)
    }
  }

  for steps in @by_name[first.by_name..] {
    variable = steps.count.variable
    _ = @variables[variable].positions.pop()
    if not steps.ends_evenly(@variables[variable].additions) or steps.may_hide_step() {
      counters.swap_remove(variable)
    } else if steps.has_fraction {
      counters[variable].is_step_whole = false
    }
  }

  @by_constant.truncate(first.by_constant)
  @by_name.truncate(first.by_name)
}
