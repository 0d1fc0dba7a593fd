// What a saved round did. It's read from the round's entries, so it can't disagree with them.
import time { Date }
import ./entry { Entry, Job, VesselId, Work }
import ./units { Liters }

pub data Summary {
  key id: Int,
  job: Job,
  date: Date,
  note: Text,
  // Only a file that was edited by hand can have a round with no main vessel.
  main: VesselId?,
  ticked: List<VesselId>,
  moved: Liters,
}

// `entries` are one round's. Returns none if there are none.
pub fn Summary.of(entries: [Entry]) -> Summary? {
  first = try entries.first()
  round = try first.round
  (job, pour) = (round.job, entries.first_where(entry => entry.destination() is not none))
  Summary {
    id: round.id,
    job,
    date: first.date,
    note: first.note,
    main: if job == :empty { pour?.destination() } else { pour?.source() },
    ticked: Set.of(entries.filter_map(entry => ticked_vessel(job, entry.work))).keys(),
    moved: moved_in(entries),
  }
}

// The total that a round with these entries was given.
pub fn total_of(job: Job, entries: [Entry]) -> Liters {
  match job {
    :fill => 0
    :top_up => moved_in(entries.filter(entry => entry.work is :top_up(_, _)))
    :empty => lost_in(entries)
  }
}

// The vessel, other than the main one, that some work of a round is done on.
pub fn ticked_vessel(job: Job, work: Work) -> VesselId? {
  match work {
    :transfer(from, into) | :top_up(from, into) => if job == :empty { from } else { into }
    :loss(from) => from
    :pressing(_, _) | :bottling(_, _) => none
  }
}

// The liters that go from one vessel to another.
pub fn moved_in(entries: [Entry]) -> Liters {
  Liters.units(entries.sum(it => if it.work is :transfer(_, _) | :top_up(_, _) {
    it.liters.units
  } else {
    0
  }))
}

pub fn lost_in(entries: [Entry]) -> Liters {
  Liters.units(entries.sum(it => if it.work is :loss(_) { it.liters.units } else { 0 }))
}

// The round whose last entry is at this position. `entries` have only whole rounds.
pub fn round_ending_at(entries: [Entry], at: Size) -> Summary? {
  round = try entries[at].round
  if entries.get(at + 1)?.round == round { return none }
  Summary.of(entries[at + 1 - round.size..=at])
}

pub fn rounds_in(entries: [Entry]) -> List<Summary> {
  var rounds = List<Summary>()
  for at in 0..entries.size {
    if round_ending_at(entries, at) is some(round) { rounds.push(round) }
  }

  rounds
}
