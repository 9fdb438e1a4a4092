// Notes the values that enter and leave a run of a loop. Passes that each had a variable to
// themselves would go without its inputs, and lose its results.
part of watcher

type Direction = input | result

// The loops that are known to have a site as an input, and those that have it as a result.
type CrossingCache { input_of: NotedLoops = NotedLoops {}, result_of: NotedLoops = NotedLoops {} }

// A value that's read is an input of the runs that began after it was written, and a result of
// those around its write that have since ended.
inline fn Watcher.check_crossings(edit self, cell: Cell, access: Stamp, written_depth: Size) {
  begun = InnerLoops { context: @context, outer: u32(written_depth) }
  if written_depth < @nest.levels.size and @sites[site_of(access)].crossings.input_of.add(begun) {
    @note_crossing(:input, begun, access)
  }

  ended = InnerLoops { ..begun, context: cell.context }
  if cell.context != outside_all_loops
      and @sites[site_of(cell.last_write)].crossings.result_of.add(ended) {
    @note_crossing(:result, ended, cell.last_write)
  }
}

fn Watcher.note_crossing(edit self, direction: Direction, loops: InnerLoops, access: Stamp) {
  site = site_of(access)
  variable = @sites[site].variable
  var context = @contexts[loops.context]
  while context.depth > loops.outer {
    edit crossings = @crossings.get_or_insert((context.id, variable, direction), Crossings {})
    edit first = if is_addition(access) { crossings.addition } else { crossings.plain }
    if first is none { first = site }
    context = @contexts[context.outer]
  }
}
