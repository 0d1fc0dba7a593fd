import random
import ./entry { Entry }
import ./helpers { april, syrah }
import ./units { max_volume }

expect share_out(10_000, [225, 225, 225, 225, 225, 500]) == [1385, 1385, 1385, 1385, 1384, 3076]
expect share_out(2, [1, 1, 1000]) == [1, 0, 1]
expect share_out(0, [3, 4]) == [0, 0]

expect share_out(max_volume.units, [max_volume.units; 3])
  == [33_333_333_334, 33_333_333_333, 33_333_333_333]

// A vessel's id is its position, and the first is the main one. Amounts are in milliliters.
data Setting { capacities: List<Int>, held: List<Int> }

fn Setting.vessels(self) -> List<Vessel> {
  List.filled_by(@held.size, id => {
    Vessel { id, name: "Tank {id}", kind: :tank, capacity: Liters.units(@capacities[id]) }
  })
}

fn Setting.levels(self) -> Levels {
  var levels = Levels()
  for id, held in @held {
    if held == 0 { continue }
    pressing = Entry { id, date: april(1), work: :pressing(syrah, id), liters: Liters.units(held) }
    levels.apply(pressing, @vessels())
  }

  levels
}

fn Setting.worked(self, job: Job, total: Int) -> List<(Work, Int)> {
  vessels = @vessels()
  work_out(job, vessels[0], vessels[1..], Liters.units(total), @levels())
    .map(move => (move.work, move.liters.units))
}

// README.md's rules for each job, followed a milliliter at a time. Returns none for a round that's
// refused.
fn Setting.modeled(self, job: Job, total: Int) -> List<(Work, Int)>? {
  var held = copy @held, moves = List<(Work, Int)>()
  ids = List.filled_by(held.size - 1, at => at + 1).filter(id => job == :fill or @held[id] > 0)
  weights = if job == :top_up { @capacities } else { @held }
  room = ids.sum(id => @capacities[id] - @held[id])
  shared = match job {
    :fill => 0
    :top_up => total - room
    :empty => total
  }

  if shared < 0 { return none }

  var losses = List.filled(held.size, 0)
  whole = ids.sum(id => weights[id])
  for id in ids {
    while shared > 0 and (losses[id] + 1) * whole <= shared * weights[id] { losses[id] += 1 }
  }

  for id in ids {
    if losses.sum() < shared { losses[id] += 1 }
  }

  for id in ids {
    held[id] -= losses[id]
    if held[id] < 0 or (job == :top_up and held[id] == 0) { return none }
    (from, into) = if job == :empty { (id, 0) } else { (0, id) }
    var moved = 0
    while held[from] > 0 and held[into] < @capacities[into] {
      held[from] -= 1
      held[into] += 1
      moved += 1
    }

    if job == :top_up and held[id] < @capacities[id] { return none }
    if job == :empty and held[id] > 0 { return none }
    if losses[id] > 0 { moves.push((:loss(id), losses[id])) }
    work: Work = if job == :top_up { :top_up(from, into) } else { :transfer(from, into) }
    if moved > 0 { moves.push((work, moved)) }
  }

  if held[0] == @held[0] { none } else { moves }
}

test "each job matches a plain model, in vessels of a few milliliters" (seed: u32) {
  var rng = random.new(seed)
  job = each(Job.all)
  for _ in 0..20 {
    capacities =
      List.filled_by(1 + rng.below(6), id => 1 + rng.below(if id == 0 { 60 } else { 12 }))
    held = capacities.map(size => [0, size, rng.below(size), rng.below(size)][rng.below(4)])
    (setting, total) = (Setting { capacities, held }, rng.below(25))
    if setting.modeled(job, total) is some(moves) {
      expect setting.worked(job, total) == moves
    } else {
      expect setting.worked(job, total) fails Objection(_)
    }
  }
}

test "a round that's refused gives the figures that stand in its way" {
  setting = Setting { capacities: [9000, 5000, 5000, 5000], held: [7000, 4000, 0, 1000] }
  expect setting.worked(:top_up, 4999) fails Objection.total_too_small(5)
  expect setting.worked(:top_up, 7000) fails Objection.loses_too_much(Vessel { id: 3, .. }, 1, 1)
  expect setting.worked(:empty, 2999) fails Objection.main_overflows(_, 2, 2.001)
  expect setting.worked(:empty, 5000) fails Objection.moves_no_wine
  expect setting.worked(:empty, 5001) fails Objection.loses_too_much(Vessel { id: 1, .. }, 4, 4.001)
  expect Setting { ..setting, held: [999, 4000, 0, 0] }.worked(
    :top_up,
    1000,
  ) fails Objection.main_runs_dry(_, 0.999, 1)
}
