// The labels that wines would lose if some entries were made.
import ./cellar { Cellar }
import ./entry { Entry, Vessel, VesselId, held_after }
import ./label { Label, is_true_of }
import ./reckoning { is_true_in, verdict_is_reckoned }

pub data LostLabel { vessel: VesselId, label: Label }

// An empty vessel holds no label.
spec fn holds_in(label: Label, entries: [Entry], vessel: VesselId) -> Bool {
  opaque
  held_after(entries, vessel) > 0
    and every stated in label.claims { is_true_in(stated, entries, vessel) }
}

spec fn is_lost(lost: LostLabel, labels: [Label], before: [Entry], after: [Entry]) -> Bool {
  labels.has(lost.label)
    and holds_in(lost.label, before, lost.vessel)
    and not holds_in(lost.label, after, lost.vessel)
}

// Each label that a vessel which is poured into holds just before the entries, and not just after.
// Fails if one of them is impossible.
pub fn lost_labels(
  before: Cellar,
  entries: [Entry],
  vessels: [Vessel],
  labels: [Label],
) -> List<LostLabel> {
  claim if succeeds {
    every lost: LostLabel {
      spec is_poured_into = any entry in entries { entry.destination() == lost.vessel }
      result.has(lost)
        == (is_poured_into and is_lost(lost, labels, before.done, before.done + entries))
    }
  }

  var after = copy before
  for at, entry in entries {
    invariant identical(after.done, before.done + entries[..at])

    _ = after.apply(entry, vessels)
  }

  var found = List<LostLabel>()
  filled = poured_into(entries)
  for at, vessel in filled {
    invariant every lost: LostLabel {
      found.has(lost)
        == (filled[..at].has(lost.vessel) and is_lost(lost, labels, before.done, after.done))
    }

    found.extend(lost_in(vessel, labels, before, after))
  }

  found
}

fn poured_into(entries: [Entry]) -> List<VesselId> {
  claim every vessel: VesselId {
    result.has(vessel) == any entry in entries { entry.destination() == vessel }
  }

  var vessels = Set<VesselId>()
  for at, entry in entries {
    invariant every vessel: VesselId {
      vessels.has(vessel) == any earlier in entries[..at] { earlier.destination() == vessel }
    }

    if entry.destination() is some(into) { _ = vessels.add(into) }
  }

  vessels.keys()
}

fn lost_in(vessel: VesselId, labels: [Label], before: Cellar, after: Cellar) -> List<LostLabel> {
  claim every lost: LostLabel {
    result.has(lost) == (lost.vessel == vessel and is_lost(lost, labels, before.done, after.done))
  }

  labels
    .filter(label => holds(label, before, vessel) and not holds(label, after, vessel))
    .map(label => LostLabel { vessel, label })
}

fn holds(label: Label, cellar: Cellar, vessel: VesselId) -> Bool {
  claim result == holds_in(label, cellar.done, vessel)

  if cellar.levels.of(vessel) == 0 { return false }
  blend = cellar.blends[vessel]
  prove every stated in label.claims {
    is_true_of(stated, blend) == is_true_in(stated, cellar.done, vessel)
  } by {
    verdict_is_reckoned(stated, blend, cellar.done, vessel)
  }

  label.holds_for(blend)
}
