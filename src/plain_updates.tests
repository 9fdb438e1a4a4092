// Works out what a report should say of a loop's updates, from what the model's author knows of its
// statements and what the plain interpreter saw run.
import ./audit { shared_names }
import ./interpreter { Run, Touch }
import ./printed_report { Entry, after, between, offset_of }
import ./updating_models { UpdatingModel, WrittenUpdate }

pub fn audit_updates(model: UpdatingModel, entry: Entry, runs: [Run]) {
  touches = runs.flat_map(run => run.touches)
  updates = updates_in(model, touches)
  shared = Set.of(runs.flat_map(shared_names))
  var companions = Set<Text>()
  for name in shared {
    details = entry.item("obstacle", name)?.details else []
    near_misses = details.filter(line => line.starts_with("it isn't a "))
    own = updates.filter(update => update.target == name)
    first = own.first() else {
      expect entry.reduction(name) is none and near_misses.is_empty()
      continue
    }

    within = own.filter(update => update.kind == first.kind).flat_map(update => update.mentions)
    others = touches.filter(touch => touch.cell.name == name and not within.has(touch.at))
    if others.min_by(touch => touch.at) is some(other) {
      expect entry.reduction(name) is none
      expect near_misses.size
        == Int(entry.lists("obstacle", name) and other.cell.indexes.is_empty())
      for line in near_misses {
        expect between(line, "it isn't a ", ":") == first.kind.name
        expect offset_of(model.source, after(line, " at ")) == other.at
      }
    } else {
      expect entry.reduction(name) == first.kind
      companion = first.companion else continue
      words = "it goes with {name}; on a tie, keep the {first.tie} pass's"
      expect entry.item("companion", companion)?.words == words
      companions.add(companion)
    }
  }

  expect Set.of(entry.items.map(item => item.name)) == shared.union(companions)
  for item in entry.items {
    expect (item.role == "companion") == companions.has(item.name)
  }
}

// Returns the updates that count in the loop, in the source's order.
fn updates_in(model: UpdatingModel, touches: [Touch]) -> List<WrittenUpdate> {
  sound = model.updates.filter(update => {
    touches.any(touch => update.mentions.has(touch.at))
      and touches.all(touch => touch.cell.name != update.companion or update.sets.has(touch.at))
  })

  sound.filter(update => {
    update.companion is none or sound.count(other => other.target == update.target) == 1
  })
}
