import ./entry { Work }
import ./helpers { barrel, daily, reserva, syrah, tank, vat }
import ./units { Volume }

fn first_problem(works: [(Work, Volume)]) -> Problem? {
  _ = Levels.after(daily(works), helpers.vessels) catch refusal { return refusal.problem }
  none
}

test "every liter is in a vessel, bottled or lost" {
  entries = daily([
    (:pressing(syrah, tank), 900),
    (:transfer(tank, barrel), 225),
    (:loss(barrel), 4.5),
    (:top_up(tank, barrel), 4),
    (:bottling(tank, reserva), 600),
  ])
  levels = Levels.after(entries, helpers.vessels)
  expect levels.of(tank) == 71 and levels.of(barrel) == 224.5 and levels.of(vat) == 0
  expect levels.pressed == 900 and levels.in_vessels() == 295.5
  expect levels.bottled == 600 and levels.lost == 4.5
}

test "a vessel can be drained, but not by a milliliter more" {
  work = each(Work.transfer(tank, vat), Work.loss(tank), Work.bottling(tank, reserva))
  expect first_problem([(:pressing(syrah, tank), 300), (work, 300)]) is none
  expect first_problem([(:pressing(syrah, tank), 299.999), (work, 300)])
    == :too_little(tank, 299.999)
}

test "wine that arrives later can't be drawn now" {
  expect first_problem([(:loss(tank), 1), (:pressing(syrah, tank), 300)]) == :too_little(tank, 0)
}

test "a vessel can be filled, but not by a milliliter more" {
  fill = Work.pressing(syrah, barrel)
  expect first_problem([(fill, 200), (fill, 25)]) is none
  expect first_problem([(fill, 200), (fill, 25.001)]) == :too_full(barrel, 25)
  expect first_problem([(:pressing(syrah, 99), 1)]) == :too_full(99, 0)
}

test "a move needs two vessels, and a top-up needs wine in both" {
  fill = Work.pressing(syrah, tank)
  expect first_problem([(fill, 200), (:transfer(tank, tank), 5)]) == :same_vessel
  expect first_problem([(fill, 200), (:top_up(tank, barrel), 5)]) == :nothing_to_top_up(barrel)
}
