// Notes the values that leave a run of a loop. A private copy of their variable would lose them.
part of watcher

// A list of loops that are open at once, outermost first, as a link to the same list without its
// last loop. Each is stored once, so that a cell can name the loops around its last write.
type Context { outer: ContextId, id: LoopId, depth: Size }
type ContextId = u32

const outside_all_loops: ContextId = 0

// The loops of a context, apart from the `outer` outermost.
type InnerLoops { context: ContextId = outside_all_loops, outer: Size = 0 }

inline fn InnerLoops.cover(self, others: InnerLoops) -> Bool {
  @context == others.context and @outer <= others.outer
}

// Call this on a read. The value is a result of the loops around its write that have since ended.
inline fn Watcher.check_result(edit self, cell: Cell, written_depth: Size) {
  if cell.context == outside_all_loops { return }
  ended = InnerLoops { context: cell.context, outer: written_depth }
  if @sites[site_of(cell.last_write)].result_of.cover(ended) { return }
  @sites[site_of(cell.last_write)].result_of = ended
  @note_crossing(ended, cell.last_write)
}

fn Watcher.note_crossing(edit self, loops: InnerLoops, access: Stamp) {
  site = site_of(access)
  var context = @contexts[loops.context]
  while context.depth > loops.outer {
    edit crossings = @crossings.get_or_insert((context.id, @sites[site].variable), Crossings {})
    edit first = if is_addition(access) { crossings.addition } else { crossings.plain }
    if first is none { first = site }
    context = @contexts[context.outer]
  }
}

// Returns the context that the present one becomes when this loop is entered.
fn Watcher.inner_context(edit self, id: LoopId) -> ContextId {
  inner = @context_ids.get_or_insert((@context, id), ContextId(@contexts.size))
  if inner == @contexts.size {
    @contexts.push(Context { outer: @context, id, depth: @contexts[@context].depth + 1 })
  }

  inner
}
