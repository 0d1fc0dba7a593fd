// The liters of a round, worked out from the levels just before it.
import time { Date }
import ./entry { Job, Vessel, Work }
import ./levels { Levels }
import ./units { Level, Liters, Volume }

// Why a round can't be worked out.
pub type Objection =
  | total_too_small(least: Liters)
  | loses_too_much(vessel: Vessel, held: Liters, lost: Liters)
  | main_runs_dry(main: Vessel, held: Liters, needed: Liters)
  | main_overflows(main: Vessel, room: Liters, needed: Liters)
  | main_is_retired(main: Vessel, last_day: Date)
  | moves_no_wine

// What one ticked vessel loses, and what then moves between it and the main vessel.
data Allotment { vessel: Vessel, lost: Liters, moved: Liters }

// An entry, before it has an id, a date or a note.
pub data Move { work: Work, liters: Volume }

spec fn rounded_down(total: Int, weights: [Int]) -> [Int] {
  weights.map(weight => total * weight / weights.sum())
}

// Shares out milliliters in proportion to the weights.
fn share_out(total: Int, weights: [Int]) -> List<Int> {
  proved require total >= 0 and weights.size > 0 and every weight in weights { weight > 0 }
  claim result.size == weights.size and result.sum() == total

  // Each share is rounded down, and the spare milliliters go one each to the first.
  spec spare = total - rounded_down(total, weights).sum()
  claim every at, share in result {
    share == rounded_down(total, weights)[at] + if at < spare { 1 } else { 0 }
  }

  whole = weights.sum()
  var shares = weights.map(weight => Int(i128(total) * weight / whole))
  for at in 0..total - shares.sum() { shares[at] += 1 }
  shares
}

fn room_in(vessel: Vessel, levels: Levels) -> Liters { vessel.capacity - levels.of(vessel.id) }

// Each gets all it has room for, or else all that those before it have left.
spec fn are_filled_in_turn(
  allotments: [Allotment],
  vessels: [Vessel],
  levels: Levels,
  supply: Level,
) -> Bool {
  every at, allotment in allotments {
    left = supply.units - allotments[..at].sum(earlier => earlier.moved.units)
    room = allotment.vessel.capacity.units - levels.of(allotment.vessel.id).units
    vessels.get(at) == allotment.vessel
      and allotment.lost == 0
      and allotment.moved.units == min(room, left)
  }
}

fn fill(vessels: [Vessel], levels: Levels, supply: Level) -> List<Allotment> {
  claim result.size == vessels.size and are_filled_in_turn(result, vessels, levels, supply)

  var allotments = List<Allotment>(), left: Liters = supply
  for done, vessel in vessels {
    invariant allotments.size == done and are_filled_in_turn(allotments, vessels, levels, supply)
    invariant left.units == supply.units - allotments.sum(earlier => earlier.moved.units)

    moved = min(room_in(vessel, levels), left)
    allotments.push(Allotment { vessel, lost: 0, moved })
    left -= moved
  }

  allotments
}

fn top_up(vessels: [Vessel], levels: Levels, total: Level) -> List<Allotment> {
  proved require vessels.size > 0
  claim if succeeds {
    result.sum(allotment => allotment.moved.units) == total.units
  }

  // Each ends full.
  claim if succeeds {
    result.size == vessels.size and every at, allotment in result {
      allotment.vessel == vessels[at]
        and levels.of(vessels[at].id) - allotment.lost + allotment.moved == vessels[at].capacity
    }
  }

  room = vessels.sum(vessel => room_in(vessel, levels).units)
  if total.units < room { fail Objection.total_too_small(Liters.units(room)) }
  losses = share_out(total.units - room, vessels.map(vessel => vessel.capacity.units))

  var allotments = List<Allotment>()
  for at, vessel in vessels {
    (held, lost) = (levels.of(vessel.id), Liters.units(losses[at]))
    if lost >= held { fail Objection.loses_too_much(vessel, held, lost) }
    allotments.push(Allotment { vessel, lost, moved: room_in(vessel, levels) + lost })
  }

  allotments
}

fn empty(vessels: [Vessel], levels: Levels, lees: Level) -> List<Allotment> {
  proved require vessels.size > 0 and every vessel in vessels { levels.of(vessel.id) > 0 }
  claim if succeeds { result.sum(allotment => allotment.lost.units) == lees.units }

  // Each ends empty.
  claim if succeeds {
    result.size == vessels.size and every at, allotment in result {
      allotment.vessel == vessels[at]
        and allotment.lost + allotment.moved == levels.of(vessels[at].id)
    }
  }

  losses = share_out(lees.units, vessels.map(vessel => levels.of(vessel.id).units))

  var allotments = List<Allotment>()
  for at, vessel in vessels {
    (held, lost) = (levels.of(vessel.id), Liters.units(losses[at]))
    if lost > held { fail Objection.loses_too_much(vessel, held, lost) }
    allotments.push(Allotment { vessel, lost, moved: held - lost })
  }

  allotments
}

pub spec fn topped_up_by(moves: [Move]) -> Int {
  moves.sum(move => if move.work is :top_up(_, _) { move.liters.units } else { 0 })
}

pub spec fn lost_by(moves: [Move]) -> Int {
  moves.sum(move => if move.work is :loss(_) { move.liters.units } else { 0 })
}

// A ticked vessel that's retired by the round's date is left out, but the main one can't be.
pub fn check_main(main: Vessel, date: Date) {
  if main.last_day is some(last_day) and date > last_day {
    fail Objection.main_is_retired(main, last_day)
  }
}

// `total` is the liters used for a top-up, or an emptying's lees. A fill has no use for it.
pub fn work_out(
  job: Job,
  main: Vessel,
  ticked: [Vessel],
  total: Level,
  levels: Levels,
) -> List<Move> {
  require ticked.all(vessel => levels.of(vessel.id) <= vessel.capacity)
  claim if succeeds and job == :top_up { topped_up_by(result) == total.units }
  claim if succeeds and job == :empty { lost_by(result) == total.units }
  claim if succeeds and job == :fill { lost_by(result) == 0 }
  claim if succeeds {
    any move in result { move.work is :transfer(_, _) | :top_up(_, _) }
  }

  worked = ticked.filter(vessel => job == :fill or levels.of(vessel.id) > 0)
  if worked.is_empty() { fail Objection.moves_no_wine }
  held = levels.of(main.id)
  allotments = match job {
    :fill => fill(worked, levels, held)
    :top_up => top_up(worked, levels, total)
    :empty => empty(worked, levels, total)
  }

  needed = Liters.units(allotments.sum(allotment => allotment.moved.units))
  if needed == 0 { fail Objection.moves_no_wine }
  room = room_in(main, levels)
  if job == :empty and needed > room { fail Objection.main_overflows(main, room, needed) }
  if job != :empty and needed > held { fail Objection.main_runs_dry(main, held, needed) }
  moves_of(job, main, allotments)
}

fn moves_of(job: Job, main: Vessel, allotments: [Allotment]) -> List<Move> {
  spec moved_in_all = allotments.sum(allotment => allotment.moved.units)
  claim lost_by(result) == allotments.sum(allotment => allotment.lost.units)
  claim topped_up_by(result) == if job == :top_up { moved_in_all } else { 0 }
  claim moved_in_all == 0 or any move in result { move.work is :transfer(_, _) | :top_up(_, _) }

  var moves = List<Move>()
  for Allotment { vessel, lost, moved } in allotments {
    work: Work = match job {
      :fill => :transfer(main.id, vessel.id)
      :top_up => :top_up(main.id, vessel.id)
      :empty => :transfer(vessel.id, main.id)
    }

    if lost != 0 { moves.push(Move { work: :loss(vessel.id), liters: lost }) }
    if moved != 0 { moves.push(Move { work, liters: moved }) }
  }

  moves
}
