// Runs a program, and tells an observer about every loop pass and every access to memory.
import ./arithmetic { index_below, whole }
import ./code { Address, Label, LoopId, Place, Printed, Program, SiteId }
import ./syntax { Mistake }

// `steps` is the number of instructions that have run so far.
pub trait Observer {
  // Begins a run of a loop, and its first pass. A `while` loop has no index.
  enter_loop(edit self, id: LoopId, first_index: Int?, steps: Int)

  // Ends a pass and begins the next. A pass begins with the loop's test, so the last one to begin
  // is only a test that fails, unless the loop is left early.
  next_pass(edit self, steps: Int)
  leave_loop(edit self, is_early: Bool, steps: Int)

  // These cells now belong to a new variable, which has nothing to do with what they held.
  declare(edit self, base: Address, size: u32)
  load(edit self, address: Address, site: SiteId)
  store(edit self, address: Address, site: SiteId)
  accumulate(edit self, address: Address, site: SiteId, amount: F64)
}

pub data Outcome { steps: Int, is_finished: Bool }

// Stops at the first call or end of a pass that comes after `max_steps`. Unless it fails, the
// observer sees every loop that was entered being left.
pub fn run<O: Observer>(
  program: Program,
  edit observer: O,
  max_steps: Int,
  print: fn(Str),
) -> Outcome {
  instructions = program.instructions[..]
  var registers = copy program.registers, memory = List.filled(program.memory_size, 0.0)
  var returns = List<Int>(), next = 0, steps = 0, open_loops = 0
  loop {
    instruction = instructions[next]
    next += 1
    steps += 1
    match instruction {
      :move(to, from) => registers[to] = registers[from]
      :add(to, x, y) => registers[to] = registers[x] + registers[y]
      :subtract(to, x, y) => registers[to] = registers[x] - registers[y]
      :multiply(to, x, y) => registers[to] = registers[x] * registers[y]
      :binary(operator, to, x, y) => registers[to] = operator.apply(registers[x], registers[y])
      :unary(operator, to, x) => registers[to] = operator.apply(registers[x])
      :combine(to, pair) => {
        row = checked_index(program, registers[pair.row], pair.rows, pair.site)
        column = checked_index(program, registers[pair.column], pair.columns, pair.site)
        registers[to] = F64(row * pair.columns + column)
      }
      :declare(id, initial) => {
        variable = program.variables[id]
        memory[variable.base..variable.base + variable.size].fill(registers[initial])
        observer.declare(variable.base, variable.size)
      }
      :load(to, place) => {
        address = locate(program, registers, place)
        registers[to] = memory[address]
        observer.load(address, place.site)
      }
      :store(from, place) => {
        address = locate(program, registers, place)
        memory[address] = registers[from]
        observer.store(address, place.site)
      }
      :accumulate(amount, place) => {
        address = locate(program, registers, place)
        memory[address] += registers[amount]
        observer.accumulate(address, place.site, registers[amount])
      }
      :jump(target) => next = target
      :jump_unless(condition, target) => if registers[condition] == 0.0 { next = target }
      :start_for(id, index, end, exit) => {
        first_index = checked_bound(program, registers[index], id)
        if first_index >= checked_bound(program, registers[end], id) { next = exit }
        open_loops += 1
        observer.enter_loop(id, first_index, steps)
      }
      :repeat_for(index, end, body) => {
        observer.next_pass(steps)
        registers[index] += 1.0
        if registers[index] < registers[end] { next = body }
        if steps > max_steps { break }
      }
      :start_while(id) => {
        open_loops += 1
        observer.enter_loop(id, none, steps)
      }
      :repeat_while(condition) => {
        observer.next_pass(steps)
        next = condition
        if steps > max_steps { break }
      }
      :leave_loop(is_early) => {
        open_loops -= 1
        observer.leave_loop(is_early, steps)
      }
      :call(entry) => {
        returns.push(next)
        next = entry
        if steps > max_steps { break }
      }
      :leave_function => next = returns.pop() else panic("a function is only entered by a call")
      :print(line) => print(line_text(program.printed_lines[line], registers))
      :halt => return Outcome { steps, is_finished: true }
    }
  }

  for _ in 0..open_loops { observer.leave_loop(true, steps) }
  Outcome { steps, is_finished: false }
}

inline fn locate(program: Program, registers: [F64], place: Place) -> Address {
  place.base + checked_index(program, registers[place.offset], place.size, place.site)
}

inline fn checked_index(program: Program, value: F64, extent: u32, site: SiteId) -> u32 {
  // This is what keeps one variable's accesses out of another's cells.
  claim if succeeds { result < extent }

  index_below(value, extent) else fail bad_index(program, value, extent, site)
}

fn bad_index(program: Program, value: F64, extent: u32, id: SiteId) -> Mistake {
  site = program.sites[id]
  name = program.variables[site.variable].name
  Mistake {
    at: site.at,
    message: "an index of `{name}` is {value}, and not a whole number from 0 to {Int(extent) - 1}",
  }
}

fn checked_bound(program: Program, value: F64, id: LoopId) -> Int {
  whole(value) else fail Mistake {
    at: program.loops[id].at,
    message: "a bound of this loop is {value}, and not a whole number that the machine can count to",
  }
}

fn line_text(items: [Printed], registers: [F64]) -> Text {
  words: List<Text> = items.map(item => match item {
    :label(label) => label
    :value(register) => "{registers[register]}"
  })

  words.join(" ")
}
