// A stamp identifies an access in one word: from the top, 43 bits of tick, 20 of site, and one that
// marks an addition.
//
// The clock ticks whenever any loop begins a pass, so one tick stands for a pass of every loop that
// was running, however deeply they nest.
import ./code { SiteId, max_sites, site_bits }

const tick_shift = site_bits + 1
pub const max_tick = (1 << (64 - tick_shift)) - 1

pub type Tick = u64 where it <= max_tick
pub type Stamp = u64

// The clock starts at 0, so this counts as earlier than every loop.
pub const untouched: Stamp = 0

pub inline fn pack(tick: Tick, site: SiteId, adds: Bool) -> Stamp {
  claim tick_of(result) == tick and site_of(result) == site and is_addition(result) == adds by bits

  (tick << tick_shift) | (u64(site) << 1) | (if adds { 1 } else { 0 })
}

pub inline fn tick_of(stamp: Stamp) -> Tick { stamp >> tick_shift }
pub inline fn site_of(stamp: Stamp) -> SiteId { u32((stamp >> 1) & (max_sites - 1)) }
pub inline fn is_addition(stamp: Stamp) -> Bool { stamp & 1 == 1 }

expect pack(max_tick, max_sites - 1, true) == u64.max_value()
