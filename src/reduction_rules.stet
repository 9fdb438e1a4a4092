// What's proved of how a loop's updates are judged. None of this runs.
part of reductions

// `updating` is exactly what the evidence says of the variable.
pub spec fn fits_uses(
  updating: Updating?,
  program: Program,
  evidence: Evidence,
  variable: VariableId,
) -> Bool {
  sites = evidence.uses.get(variable) else return updating is none
  judged = updating else return every site in sites { not counts(program, evidence, sites, site) }
  counts(program, evidence, sites, judged.first)
    and program.updates.get(judged.first)?.kind == judged.kind
    and every site in sites {
      if counts(program, evidence, sites, site) { judged.first <= site }
    }
    and every site in sites {
      is_within(program, evidence, sites, site, judged.kind)
        or (judged.other_use is some(other) and other <= site)
    }
    and if judged.other_use is some(other) {
      sites.has(other) and not is_within(program, evidence, sites, other, judged.kind)
    } else {
      true
    }
}

// Is the site the load or the store of an update of this kind?
spec fn is_within(
  program: Program,
  evidence: Evidence,
  sites: [SiteId],
  site: SiteId,
  kind: Reduction,
) -> Bool {
  any load in sites {
    counts(program, evidence, sites, load) and belongs_to(program, load, kind, site)
  }
}

spec fn belongs_to(program: Program, load: SiteId, kind: Reduction, site: SiteId) -> Bool {
  program.updates.get(load) is some(update)
    and update.kind == kind
    and (site == load or site == update.store)
}

// Is it the load of an update in this loop, where `sites` are all the uses of its target?
spec fn counts(program: Program, evidence: Evidence, sites: [SiteId], load: SiteId) -> Bool {
  sites.has(load)
    and program.updates.get(load) is some(update)
    and is_sound(program, evidence, load)
    and (update.companions.size == 0
      or every other in sites { other == load or not is_sound(program, evidence, other) })
}

// Is it written as an update, with no other use of its companions in this loop?
spec fn is_sound(program: Program, evidence: Evidence, load: SiteId) -> Bool {
  program.updates.get(load) is some(update) and only_sets_companions(evidence, update)
}

spec fn only_sets_companions(evidence: Evidence, update: Update) -> Bool {
  every variable, companion in update.companions {
    carries_no_result(evidence, variable)
      and every site in (evidence.uses.get(variable) else []) { companion.stores.has(site) }
  }
}

pub spec fn carries_no_result(evidence: Evidence, variable: VariableId) -> Bool {
  sharing = evidence.sharing.get(variable) else return true
  sharing.flow.nearest is none and sharing.sum.nearest is none and sharing.anti.nearest is none
}
