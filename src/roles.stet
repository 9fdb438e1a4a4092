// Gathers what tells sums and counters from other variables that passes share.
part of watcher

fn Watcher.start_tallies(self, id: LoopId) -> List<Tally> {
  @loops[id].even_counters.map(variable => Tally(variable, @additions[variable]))
}

fn Watcher.drop_uneven_counters(edit self, ended: Run) {
  for tally in ended.tallies {
    if not tally.ends_evenly(@additions[tally.variable]) {
      @loops[ended.id].even_counters.retain(variable => variable != tally.variable)
    }
  }
}

// If just one of two accesses to a cell is an addition, it isn't a sum in any run that has both.
inline fn Watcher.check_plain_use(edit self, earlier: Stamp, access: Stamp) {
  if is_addition(earlier) == is_addition(access) { return }
  depth = @nest.shared_depth(tick_of(earlier))
  site = site_of(access)
  if depth == 0 or @nest.levels[depth - 1].run_start <= @sites[site].mixed_run { return }
  @note_plain_use(depth, site, if is_addition(access) { earlier } else { access })
}

fn Watcher.note_plain_use(edit self, depth: Size, site: SiteId, plain: Stamp) {
  noted_depth = @nest.shared_depth(@sites[site].mixed_run)
  @sites[site].mixed_run = @nest.levels[depth - 1].run_start
  for level in noted_depth..depth {
    slot = @usage_slot(@runs[level].id, site)
    if @usages[slot].plain_use is none { @usages[slot].plain_use = site_of(plain) }
  }
}
