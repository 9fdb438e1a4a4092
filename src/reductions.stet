// Decides whether a loop does nothing to a variable but update it, from the sites that ran there.
import ./code { Program, SiteId, Update, VariableId }
import ./evidence { Uses }

// A variable's first update in a loop, and its first use there outside updates of that kind.
pub data Updating { first: Update, other_use: SiteId? }

// Returns none if the loop doesn't update the variable.
pub fn updating(program: Program, uses: Uses, variable: VariableId) -> Updating? {
  sites = (try uses.get(variable)).keys()
  updates = sites.filter_map(site => program.updates.get(site))
  first = try updates.min_by(update => update.load)
  var own_sites = Set<SiteId>()
  for update in updates {
    if update.kind == first.kind { own_sites.extend([update.load, update.store]) }
  }

  Updating { first, other_use: sites.filter(site => not own_sites.has(site)).min() }
}
