// Decides whether a loop does nothing to a variable but update it, from the sites that ran there.
// An update is named by the site of its load.
import ./code { Program, Reduction, SiteId, Update, VariableId }
import ./evidence { Evidence }

// A variable's first update in a loop, and its first use there outside updates of that kind.
pub data Updating { first: SiteId, kind: Reduction, other_use: SiteId? }

// Returns none if the loop doesn't update the variable.
pub fn judge(program: Program, evidence: Evidence, variable: VariableId) -> Updating? {
  sites = try evidence.uses.get(variable)
  loads = updates_among(program, evidence, sites)
  first = try loads.min()
  kind = program.updates[first].kind
  var own_sites = Set<SiteId>()
  for load in loads {
    update = program.updates[load]
    if update.kind == kind { own_sites.extend([load, update.store]) }
  }

  Updating { first, kind, other_use: sites.filter(site => not own_sites.has(site)).min() }
}

// An `if` with companions is only an update if it has both them and its target to itself.
fn updates_among(program: Program, evidence: Evidence, sites: [SiteId]) -> List<SiteId> {
  loads = sites.filter(site => {
    program.updates.get(site) is some(update) and owns_companions(evidence, update)
  })

  loads.filter(load => {
    program.updates[load].companions.is_empty() or loads.all(other => other == load)
  })
}

// A companion that passes on a result has been read, which is another use. Testing for both lets
// the proof that no result is hidden do without trusting the list of uses.
fn owns_companions(evidence: Evidence, update: Update) -> Bool {
  update.companions.all((companion, stores) => {
    has_other_use =
      evidence.uses.get(companion) is some(sites) and sites.any(site => not stores.has(site))
    is_read = evidence.usages.get(companion) is some(usage)
      and (usage.has(:flow) or usage.has(:sum) or usage.has(:anti))
    not has_other_use and not is_read
  })
}
