// Notes the values that enter and leave a run of a loop. Passes that each had a variable to
// themselves would go without its inputs, and lose its results.
part of watcher

// A list of loops that are open at once, outermost first, as a link to the same list without its
// last loop. Each is stored once, so that a cell can name the loops around its last write.
type Context { outer: ContextId, id: LoopId, depth: Size }
type ContextId = u32

const outside_all_loops: ContextId = 0

// The loops of a context, apart from the `outer` outermost.
type InnerLoops { context: ContextId = outside_all_loops, outer: u32 = 0 }

// Some loops that have already noted a site, which saves a hash lookup on nearly every read. It has
// several entries because a function's sites are reached from several contexts.
type Noted { entries: [InnerLoops; 4] = [InnerLoops {}; 4] }

// Returns false if they're known to be there already.
inline fn Noted.add(edit self, loops: InnerLoops) -> Bool {
  edit entry = @entries[loops.context % 4]
  if entry.context == loops.context and entry.outer <= loops.outer { return false }
  entry = loops
  true
}

type Direction = input | result

// A value that's read is an input of the runs that began after it was written, and a result of
// those around its write that have since ended.
inline fn Watcher.check_crossings(edit self, cell: Cell, access: Stamp, written_depth: Size) {
  begun = InnerLoops { context: @context, outer: u32(written_depth) }
  if written_depth < @nest.levels.size and @sites[site_of(access)].input_of.add(begun) {
    @note_crossing(:input, begun, access)
  }

  ended = InnerLoops { ..begun, context: cell.context }
  if cell.context != outside_all_loops and @sites[site_of(cell.last_write)].result_of.add(ended) {
    @note_crossing(:result, ended, cell.last_write)
  }
}

fn Watcher.note_crossing(edit self, direction: Direction, loops: InnerLoops, access: Stamp) {
  site = site_of(access)
  variable = @sites[site].variable
  var context = @contexts[loops.context]
  while context.depth > loops.outer {
    edit crossings = @crossings.get_or_insert((context.id, variable, direction), Crossings {})
    edit first = if is_addition(access) { crossings.addition } else { crossings.plain }
    if first is none { first = site }
    context = @contexts[context.outer]
  }
}

// Returns the context that the present one becomes when this loop is entered.
fn Watcher.inner_context(edit self, id: LoopId) -> ContextId {
  inner = @context_ids.get_or_insert((@context, id), ContextId(@contexts.size))
  if inner == @contexts.size {
    @contexts.push(Context { outer: @context, id, depth: @contexts[@context].depth + 1 })
  }

  inner
}
