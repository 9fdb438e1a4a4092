// Gives a number to each chain of nested loops, so that a cell or a site can remember some loops in
// a few bytes.
part of watcher

// A list of loops that are open at once, outermost first, as a link to the same list without its
// last loop. Each is stored once, so that a cell can name the loops around its last write.
type Context { outer: ContextId, id: LoopId, depth: Size }
type ContextId = u32

const outside_all_loops: ContextId = 0

// The loops of a context, apart from the `outer` outermost.
type InnerLoops { context: ContextId = outside_all_loops, outer: u32 = 0 }

// Some loops that have already noted a site, which saves a hash lookup on nearly every access. It
// has several entries because a function's sites are reached from several contexts.
type NotedLoops { entries: [InnerLoops; 4] = [InnerLoops {}; 4] }

// Returns false if they're known to be there already.
inline fn NotedLoops.add(edit self, loops: InnerLoops) -> Bool {
  edit entry = @entries[loops.context % 4]
  if entry.context == loops.context and entry.outer <= loops.outer { return false }
  entry = loops
  true
}

// Returns the context that the present one becomes when this loop is entered.
fn Watcher.inner_context(edit self, id: LoopId) -> ContextId {
  inner = @context_ids.get_or_insert((@context, id), ContextId(@contexts.size))
  if inner == @contexts.size {
    @contexts.push(Context { outer: @context, id, depth: @contexts[@context].depth + 1 })
  }

  inner
}
