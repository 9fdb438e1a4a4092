// The stamps that shadow each cell of memory, and what each access learns from them.
//
// The last write is enough to find every flow. The last read isn't enough to find every overwrite:
// in `a[i] = a[i] * a[i + 1]`, a pass's own read of a[i] replaces the stamp that the pass before it
// left. So a read of a value from before a loop is also kept for that loop's level.
part of watcher

// Models mostly sweep forward through their arrays.
const prefetch_distance = 16

type Levels = u32  // A set of nesting levels, with a bit for each.

type Cell {
  last_write: Stamp = untouched,
  last_read: Stamp = untouched,
  kept: Levels = 0,  // The levels that have a kept read, though its run may have ended since.
  context: ContextId = outside_all_loops,  // The loops around the last write.
}

inline fn Watcher.note_read(edit self, address: Address, access: Stamp) {
  @cells.prefetch(Int(address) + prefetch_distance)
  cell = @cells[address]
  if @nest.carrier(tick_of(cell.last_write)) is some(level) {
    if is_addition(cell.last_write) and is_addition(access) {
      @charge(level, :sum, address, cell.last_write, access)
    } else {
      @charge(level, :flow, address, cell.last_write, access)
    }
  }

  written_depth = @nest.shared_depth(tick_of(cell.last_write))
  if @nest.carrier(tick_of(cell.last_read)) is some(level) and level >= written_depth {
    @keep_read(level, address)
  }

  @check_crossings(cell, access, written_depth)
  @check_read_or_set(cell.last_write, access)
  if is_addition(access) { @check_read_or_set(cell.last_read, access) }
  @cells[address].last_read = access
}

inline fn Watcher.note_write(edit self, address: Address, access: Stamp) {
  @cells.prefetch(Int(address) + prefetch_distance)
  cell = @cells[address]
  written_depth = @nest.shared_depth(tick_of(cell.last_write))
  read_depth = @nest.shared_depth(tick_of(cell.last_read))

  // These runs have read the cell and never written it. If the last read is this pass's own, it's
  // kept for the passes to come, once an earlier pass's has been charged.
  for level in written_depth..read_depth {
    if not @is_in_earlier_pass(cell.last_read, level) { @check_overwrite(level, address, access) }
    @keep_read(level, address)
  }

  each_level(@cells[address].kept, level => @check_overwrite(level, address, access))
  if not is_addition(access) {
    @check_read_or_set(cell.last_write, access)
    @check_rewrite(address, access, read_depth)
  }

  @cells[address].last_write = access
  @cells[address].context = @context
}

inline fn Watcher.check_rewrite(edit self, address: Address, access: Stamp, read_depth: Size) {
  last_write = @cells[address].last_write
  level = @nest.carrier(tick_of(last_write)) else return
  @charge(level, :output, address, last_write, access)
  if level < read_depth {
    slot = @sharing_slot(@runs[level].id, site_of(access))
    @sharing[slot].is_read_within = true
  }
}

inline fn Watcher.check_overwrite(edit self, level: Size, address: Address, access: Stamp) {
  if @kept_read(level, address) is some(kept) {
    if not @is_in_earlier_pass(kept, level) { return }  // A later pass may yet write the cell.
    if not (is_addition(kept) and is_addition(access)) {
      @charge(level, :anti, address, kept, access)
    }
  }

  @cells[address].kept &= ~only(level)
}

inline fn Watcher.keep_read(edit self, level: Size, address: Address) {
  edit reads = @kept_reads[level]
  if address >= reads.size { reads.grow_to(Int(address) + 1, untouched) }
  reads[address] = @cells[address].last_read
  @cells[address].kept |= only(level)
}

// Returns none unless the read was kept by the run that's open at this level now.
inline fn Watcher.kept_read(self, level: Size, address: Address) -> Stamp? {
  if @cells[address].kept & only(level) == 0 { return none }
  open = try @nest.levels.get(level)
  kept = @kept_reads[level][address]
  if tick_of(kept) >= open.run_start { kept } else { none }
}

// The access has to be in the run that's open at this level.
inline fn Watcher.is_in_earlier_pass(self, access: Stamp, level: Size) -> Bool {
  tick_of(access) < @nest.levels[level].pass_start
}

inline fn only(level: Size) -> Levels { u32(1) << level }

inline fn each_level(levels: Levels, visit: fn(Size)) {
  var remaining = levels
  while remaining != 0 {
    visit(remaining.trailing_zeros())
    remaining &= remaining - 1
  }
}
