// An observer for tests, which keeps everything that it's told.
import ./code { Address, LoopId, SiteId }
import ./machine { Observer }

pub type Event =
  | enter_loop(id: LoopId, first_index: Int?)
  | next_pass
  | leave_loop(is_early: Bool)
  | declare(base: Address, size: u32)
  | load(Address, SiteId)
  | store(Address, SiteId)
  | accumulate(Address, SiteId, F64)

pub data Trace { events: List<Event> = [] }

pub Trace is Observer {
  fn enter_loop(edit self, id: LoopId, first_index: Int?, _steps: Int) {
    @events.push(:enter_loop(id, first_index))
  }

  fn next_pass(edit self, _steps: Int) { @events.push(:next_pass) }
  fn leave_loop(edit self, is_early: Bool, _steps: Int) { @events.push(:leave_loop(is_early)) }
  fn declare(edit self, base: Address, size: u32) { @events.push(:declare(base, size)) }
  fn load(edit self, address: Address, site: SiteId) { @events.push(:load(address, site)) }
  fn store(edit self, address: Address, site: SiteId) { @events.push(:store(address, site)) }
  fn accumulate(edit self, address: Address, site: SiteId, amount: F64) {
    @events.push(:accumulate(address, site, amount))
  }
}
