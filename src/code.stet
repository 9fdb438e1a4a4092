// A program for the invented machine.
//
// The machine has registers and memory. Whatever a model can assign to is in memory, where it's
// watched. Registers hold the rest, so no pass can use one to hand a result to another.
import ./arithmetic { Binary, Unary }

// The first two limits let a stamp and a set of nesting levels each fit in a word.
pub const site_bits = 20
pub const max_sites = 1 << site_bits
pub const max_loop_depth = 32

pub type Register = u32
pub type Address = u32
pub type Label = u32  // The position of an instruction.
pub type SiteId = u32 where it < max_sites
pub type VariableId = u32
pub type LoopId = u32

// The cell that's `offset` cells into a variable.
pub data Place { base: Address, size: u32, offset: Register, site: SiteId }

// Two indexes, which combine into one offset as in a table that's stored row by row.
pub data IndexPair { row: Register, rows: u32, column: Register, columns: u32, site: SiteId }

pub type Instruction =
  | move(to: Register, from: Register)
  | add(to: Register, x: Register, y: Register)  // The commonest operators skip a second dispatch.
  | subtract(to: Register, x: Register, y: Register)
  | multiply(to: Register, x: Register, y: Register)
  | binary(operator: Binary, to: Register, x: Register, y: Register)
  | unary(operator: Unary, to: Register, x: Register)
  | combine(to: Register, indexes: IndexPair)
  | declare(variable: VariableId, initial: Register)
  | load(to: Register, place: Place)
  | store(from: Register, place: Place)
  | accumulate(amount: Register, place: Place)
  | jump(Label)
  | jump_unless(condition: Register, target: Label)
  | start_for(id: LoopId, index: Register, end: Register, exit: Label)
  | repeat_for(index: Register, end: Register, body: Label)
  | start_while(LoopId)
  | repeat_while(condition: Label)
  | leave_loop(is_early: Bool)
  | call(Label)
  | leave_function
  | print(line: u32)
  | halt

// A place in the source that reads or changes a variable.
pub data Site { variable: VariableId, at: Size }

pub table Reduction | verb: Str {
  maximum           | "raise"
  minimum           | "lower"
  product           | "scale"
}

// Of the passes that reach the same maximum or minimum, the one whose companions are left.
pub type Tie = earliest | latest

// Another variable that the `if` of a maximum or a minimum sets.
pub data Companion {
  stores: Set<SiteId> = Set(),     // The sites in the block that only store to it.
  reads_other_cell: Bool = false,  // Does a formula that sets it have a cell that the test doesn't?
}

// A statement that loads a cell, and then only raises, lowers or scales it.
pub data Update {
  kind: Reduction,
  store: SiteId,
  tie: Tie = :earliest,
  companions: Map<VariableId, Companion> = Map(),
}

pub data Variable {
  name: Text,
  base: Address,
  size: u32,
  extents: List<u32> = [],
  is_added_to: Bool = false,  // Is it the target of any `accumulate`?
  is_updated: Bool = false,   // Is it the target or a companion of any update?
}

// Two names that are spelled alike differ in where they're declared. `position` is a name's place
// among those in scope, which a later name may take over.
pub data NameId { declared_at: Size, position: Size }

// What a counter can be stepped by.
pub type Step = constant(F64) | name(id: NameId, is_subtracted: Bool)

pub data Counter {
  step: Step,
  is_step_set: Bool,  // Is it a name that the loop declares or can assign to?

  // A name counts as whole here. In a loop's evidence, it does until a run steps by a fraction.
  is_step_whole: Bool,
}

pub data Loop {
  at: Size,
  index: Text? = none,    // A `while` loop has none.
  exit_at: Size? = none,  // The first `while`, `break` or `return` that lets a pass end the loop.
  prints: Bool = false,

  // The scalars that it only changes by adding one constant or one name, each with that step. With
  // a name, the loop also has to be able to read the scalar.
  counters: Map<VariableId, Counter> = Map(),
}

pub type Printed = label(Text) | value(Register)

pub data Program {
  instructions: List<Instruction> = [],
  registers: List<F64> = [],  // What each holds at the start.
  variables: List<Variable> = [],
  sites: List<Site> = [],                // In the source's order.
  updates: Map<SiteId, Update> = Map(),  // By the site of each one's load.
  loops: List<Loop> = [],
  printed_lines: List<List<Printed>> = [],
  memory_size: u32 = 0,
}
