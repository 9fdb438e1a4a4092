// Notes the loads and stores that keep a variable from being a sum.
part of watcher

// If just one of two accesses to a cell is an addition, it isn't a sum in any run that has both.
// A scalar is a sum in all of a loop's runs or in none, so any load or store counts against it.
inline fn Watcher.check_read_or_set(edit self, earlier: Stamp, access: Stamp) {
  site = site_of(access)
  depth = if not is_addition(access) and @sites[site].may_be_scalar_sum {
    @nest.levels.size
  } else if is_addition(earlier) != is_addition(access) {
    @nest.shared_depth(tick_of(earlier))
  } else {
    return
  }

  if depth == 0 or @nest.levels[depth - 1].run_start <= @sites[site].read_or_set_run { return }
  @note_read_or_set(depth, site, if is_addition(access) { earlier } else { access })
}

fn Watcher.note_read_or_set(edit self, depth: Size, site: SiteId, plain: Stamp) {
  noted_depth = @nest.shared_depth(@sites[site].read_or_set_run)
  @sites[site].read_or_set_run = @nest.levels[depth - 1].run_start
  for level in noted_depth..depth {
    slot = @sharing_slot(@runs[level].id, site)
    if @sharing[slot].read_or_set_site is none { @sharing[slot].read_or_set_site = site_of(plain) }
  }
}
