// Decides whether a loop does nothing to a variable but update it, from the sites that ran there.
// An update is named by the site of its load.
part reduction_rules

import ./code { Program, Reduction, SiteId, Update, VariableId }
import ./evidence { Evidence }

// A variable's first update in a loop, and its first use there outside updates of that kind.
pub data Updating { first: SiteId, kind: Reduction, other_use: SiteId? }

// Returns none if the loop doesn't update the variable.
pub fn judge(program: Program, evidence: Evidence, variable: VariableId) -> Updating? {
  claim fits_uses(result, program, evidence, variable)

  sites = try evidence.uses.get(variable)
  loads = updates_among(program, evidence, sites)
  first = try loads.min()
  kind = program.updates[first].kind
  own_sites = sites_of(program, loads, kind)
  prove every site in sites {
    own_sites.has(site) == is_within(program, evidence, sites, site, kind)
  }

  Updating { first, kind, other_use: sites.filter(site => not own_sites.has(site)).min() }
}

// Returns the loads and stores of those updates that are of this kind.
fn sites_of(program: Program, loads: [SiteId], kind: Reduction) -> Set<SiteId> {
  claim every site: SiteId {
    result.has(site) == any load in loads { belongs_to(program, load, kind, site) }
  }

  var sites = Set<SiteId>()
  for i, load in loads {
    invariant every site: SiteId {
      sites.has(site) == any done in loads[..i] { belongs_to(program, done, kind, site) }
    }

    update = program.updates[load]
    if update.kind != kind { continue }
    sites.add(load)
    sites.add(update.store)
  }

  sites
}

// An `if` with companions is only an update if it has both them and its target to itself.
fn updates_among(program: Program, evidence: Evidence, sites: [SiteId]) -> List<SiteId> {
  claim every load: SiteId { result.has(load) == counts(program, evidence, sites, load) }

  loads = sites.filter(site => {
    program.updates.get(site) is some(update) and owns_companions(evidence, update)
  })

  loads.filter(load => {
    program.updates[load].companions.is_empty() or loads.all(other => other == load)
  })
}

// A companion that passes on a result has been read, which is another use. Testing for both lets
// the proof that no result is hidden do without trusting the list of uses.
fn owns_companions(evidence: Evidence, update: Update) -> Bool {
  claim result == only_sets_companions(evidence, update)

  update.companions.all((variable, companion) => {
    has_other_use = evidence.uses.get(variable) is some(sites)
      and sites.any(site => not companion.stores.has(site))
    is_read = evidence.sharing.get(variable) is some(sharing)
      and (sharing.has(:flow) or sharing.has(:sum) or sharing.has(:anti))
    not has_other_use and not is_read
  })
}
