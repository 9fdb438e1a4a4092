// Gathers what tells sums, counters and scratch from other variables that passes share.
part of watcher

// A list of loops that are open at once, outermost first, as a link to the same list without its
// last loop. Each is stored once, so that a cell can name the loops around its last write.
type Context { outer: ContextId, id: LoopId, depth: Size }
type ContextId = u32

const outside_all_loops: ContextId = 0

fn Watcher.start_tallies(self, id: LoopId) -> List<Tally> {
  @loops[id].even_counters.map(variable => Tally(variable, @additions[variable]))
}

fn Watcher.drop_uneven_counters(edit self, ended: Run) {
  for tally in ended.tallies {
    if not tally.ends_evenly(@additions[tally.variable]) {
      @loops[ended.id].even_counters.retain(variable => variable != tally.variable)
    }
  }
}

// If just one of two accesses to a cell is an addition, it isn't a sum in any run that has both.
inline fn Watcher.check_plain_use(edit self, earlier: Stamp, access: Stamp) {
  if is_addition(earlier) == is_addition(access) { return }
  depth = @nest.shared_depth(tick_of(earlier))
  site = site_of(access)
  if depth == 0 or @nest.levels[depth - 1].run_start <= @sites[site].mixed_run { return }
  @note_plain_use(depth, site, if is_addition(access) { earlier } else { access })
}

fn Watcher.note_plain_use(edit self, depth: Size, site: SiteId, plain: Stamp) {
  noted_depth = @nest.shared_depth(@sites[site].mixed_run)
  @sites[site].mixed_run = @nest.levels[depth - 1].run_start
  for level in noted_depth..depth {
    slot = @usage_slot(@runs[level].id, site)
    if @usages[slot].plain_use is none { @usages[slot].plain_use = site_of(plain) }
  }
}

// Call this on a read of a cell that was rewritten by runs that have ended, at `depth` or deeper.
fn Watcher.note_read_after(edit self, depth: Size, address: Address, site: SiteId) {
  cell = @cells[address]
  var context = @contexts[cell.context]
  while context.depth > depth {
    if cell.rewritten & only(context.depth - 1) != 0 {
      slot = @usage_slot(context.id, site)
      @usages[slot].is_read_after = true
    }

    context = @contexts[context.outer]
  }

  @cells[address].rewritten &= outermost(depth)
}

// Returns the context that the present one becomes when this loop is entered.
fn Watcher.inner_context(edit self, id: LoopId) -> ContextId {
  inner = @context_ids.get_or_insert((@context, id), ContextId(@contexts.size))
  if inner == @contexts.size {
    @contexts.push(Context { outer: @context, id, depth: @contexts[@context].depth + 1 })
  }

  inner
}
