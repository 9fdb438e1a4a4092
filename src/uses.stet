// Lists the sites at which each loop used an updated variable or a companion, once each.
//
// `ListedUses` alone would prevent repeats, but it takes a hash lookup for each open loop. A site's
// `UseCache` only saves those lookups.
part of watcher

// A bit for each site in a loop's `uses`, 64 to a word. Sets of sites would take far more memory.
type ListedUses { words: Map<(LoopId, u32), u64> = Map() }

type UseCache {
  // Chains of loops that all have the site. This saves every lookup, even in their later runs.
  listed_in: NotedLoops = NotedLoops {},

  // Every open run that had begun by then has the site. If it's reached through more chains than
  // `listed_in` holds, this still saves the lookups for the outer loops.
  listed_at: Tick = 0,
}

// Returns false if it's there already.
inline fn ListedUses.add(edit self, id: LoopId, site: SiteId) -> Bool {
  bit = u64(1) << (site % 64)
  edit word = @words.get_or_insert((id, site / 64), 0)
  if word & bit != 0 { return false }
  word |= bit
  true
}

inline fn Watcher.check_use(edit self, site: SiteId) {
  if @sites[site].is_updated and @sites[site].uses.listed_in.add(InnerLoops { context: @context }) {
    @note_use(site)
  }
}

fn Watcher.note_use(edit self, site: SiteId) {
  variable = @sites[site].variable
  listed_depth = @nest.shared_depth(@sites[site].uses.listed_at)
  @sites[site].uses.listed_at = @nest.now
  for run in @runs[listed_depth..] {
    if @listed_uses.add(run.id, site) { @loops[run.id].uses.get_or_insert(variable, []).push(site) }
  }
}
