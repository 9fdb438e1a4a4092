// The cells of arrays that a formula has, even in its indexes. `is_like` alone decides whether two
// are the same. A formula can have very many, so a hash picks out the few that are worth comparing.
import fnv
import splitmix { mix }
import ./syntax { Expression, Reference }

// `inner_cells` is how many there are in its indexes.
type Cell { hash: u64, reference: read Reference, inner_cells: Size }

pub type CellSet {
  formula: read Expression,
  by_hash: List<Cell>? = none,  // Most sets are never asked for a cell, so this waits until then.
}

pub fn CellSet.new(formula: Expression) -> CellSet { CellSet { formula } }

pub fn CellSet.has_all_in(edit self, other: Expression) -> Bool {
  var wanted = cells_in(other)
  while wanted.pop() is some(cell) {
    if not @has(cell) { return false }
    wanted.truncate(wanted.size - cell.inner_cells)  // A set that has a cell has those too.
  }

  true
}

fn CellSet.has(edit self, wanted: Cell) -> Bool {
  cells = @by_hash else {
    @by_hash = cells_in(@formula).sorted_by(cell => cell.hash)
    return @has(wanted)
  }

  for cell in cells[cells.partition_point(one => one.hash < wanted.hash)..] {
    if cell.hash != wanted.hash { break }
    if cell.reference.is_like(wanted.reference) { return true }
  }

  false
}

// Each cell comes just after those in its indexes.
fn cells_in(formula: Expression) -> List<Cell> {
  var cells = List<Cell>()
  _ = collect(formula, edit cells)
  cells
}

// Adds the formula's cells to the list. Returns a hash that's equal for formulas that are alike.
fn collect(formula: Expression, edit cells: List<Cell>) -> u64 {
  from formula

  match formula {
    :number(number) => mix(number.bits())
    :reference(reference) if reference.indexes.is_empty() => fnv.hash_64(reference.name.text)
    :reference(reference) => {
      first_inner = cells.size
      hash = collect_all(fnv.hash_64(reference.name.text), reference.indexes, edit cells)
      cells.push(Cell { hash, reference, inner_cells: cells.size - first_inner })
      hash
    }
    :call(call) => collect_all(fnv.hash_64(call.name.text), call.arguments, edit cells)
    :unary(operator, operand) => combine(fnv.hash_64(operator.name), collect(operand, edit cells))
    :chain(first, links) => {
      var hash = collect(first, edit cells)
      for link in links {
        hash = combine(hash ^ u64(Int(link.operator)), collect(link.operand, edit cells))
      }

      hash
    }
    :all_of(parts) => collect_all(fnv.hash_64("and"), parts, edit cells)
    :any_of(parts) => collect_all(fnv.hash_64("or"), parts, edit cells)
  }
}

fn collect_all(seed: u64, parts: [Expression], edit cells: List<Cell>) -> u64 {
  from parts

  var hash = seed
  for formula in parts { hash = combine(hash, collect(formula, edit cells)) }
  hash
}

fn combine(first: u64, second: u64) -> u64 { mix(mix(first) +% second +% 1) }
