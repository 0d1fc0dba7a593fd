// The labels that wines would lose if some entries were made.
import ./cellar { Cellar }
import ./entry { Entry, Vessel, VesselId, held_after }
import ./label { Label }
import ./reckoning { is_true_in }

pub data LostLabel { vessel: VesselId, label: Label }

// An empty vessel holds no label.
spec fn holds_in(label: Label, entries: [Entry], vessel: VesselId) -> Bool {
  held_after(entries, vessel) > 0
    and every stated in label.claims { is_true_in(stated, entries, vessel) }
}

// Each label that a vessel which is poured into holds just before the entries, and not just after.
// Fails if one of them is impossible.
pub fn lost_labels(
  before: Cellar,
  entries: [Entry],
  vessels: [Vessel],
  labels: [Label],
) -> List<LostLabel> {
  claim if succeeds {
    every lost: LostLabel {
      result.has(lost)
        == (labels.has(lost.label)
          and (any entry in entries { entry.destination() == lost.vessel })
          and holds_in(lost.label, before.done, lost.vessel)
          and not holds_in(lost.label, before.done + entries, lost.vessel))
    }
  }

  var after = copy before
  for entry in entries { _ = after.apply(entry, vessels) }

  var lost = List<LostLabel>()
  for vessel in Set.of(entries.filter_map(entry => entry.destination())) {
    for label in labels {
      if holds(label, before, vessel) and not holds(label, after, vessel) {
        lost.push(LostLabel { vessel, label })
      }
    }
  }

  lost
}

fn holds(label: Label, cellar: Cellar, vessel: VesselId) -> Bool {
  claim result == holds_in(label, cellar.done, vessel)

  cellar.levels.of(vessel) > 0 and label.holds_for(cellar.blends[vessel])
}
