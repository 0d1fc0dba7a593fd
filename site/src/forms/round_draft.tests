import json
import random
import ../rules/book { Records }
import ../rules/history { History }
import ../rules/refusal { Refusal }
import ../rules/sheet { Outcome }
import ../rules/units { Liters }
import ../sample { barrel, keg, sample_book, tank }
import ./entry_draft { EntryDraft }

const no_such_vessel = 99

fn draft(job: Job, main: VesselId, ticks: [VesselId], total: Str = "") -> RoundDraft {
  figure = Figure.typed(total, :english)
  RoundDraft {
    id: 900,
    first_entry_id: 1000,
    job,
    date: Date.of(2026, 12, 15),
    main,
    ticks: Set.of(ticks),
    used: figure,
    lees: figure,
  }
}

fn save(edit book: Book, round: RoundDraft) {
  shown = round.sheet(book)
  round.save_in(edit book, shown)
}

test "a sheet has each ticked vessel in the cellar's order, and never the main one" {
  var book = sample_book()
  book.add_vessels([Vessel { id: tank(7), name: "Tank 7", kind: :tank, capacity: 100 }])
  sheet =
    draft(:fill, tank(1), [keg, barrel(7), barrel(3), tank(7), tank(1), barrel(2)]).sheet(book)
  expect sheet.lines.map(line => "{line.vessel.name} {line.moved} {line.held}") == [
    "Tank 7 100.000 100.000",
    "Barrel 2 215.000 215.000",
    "Barrel 3 0.000 225.000",
    "Barrel 7 0.000 0.000",
    "Topping keg 0.000 18.000",
  ]
  expect sheet.lines.map(line => line.outcome(:fill))
    == [Outcome.done, :part_filled, :was_full, :wine_ran_out, :wine_ran_out]
  expect (sheet.main.moved, sheet.main.held) == (315, 0)
}

test "a round goes by the levels at its turn, and is refused if a later entry needs its room" {
  var book = sample_book()
  topping = RoundDraft { ..draft(:top_up, tank(2), [barrel(3)], "9"), date: Date.of(2026, 11, 17) }
  expect topping.sheet(book).lines[0].lost == 9
  between = RoundDraft { ..topping, turn: 1 }
  expect between.sheet(book).lines[0].lost == 0
  expect save(edit book, between) fails Refusal { entry: Entry { id: 48, .. }, .. }
  expect book == sample_book()
}

test "a round isn't saved if its figures are no longer those that were shown" {
  var book = sample_book()
  round = draft(:top_up, tank(2), [barrel(3), barrel(5)], "17")
  shown = round.sheet(book)
  book.remove_entry(49)
  expect round.save_in(edit book, shown) fails Mistake { .. }
  expect book.round(900).is_empty()
  save(edit book, RoundDraft { ..round, note: " Monthly " })
  expect book.round(900).map(entry => "{entry.liters} {entry.note}")
    == List.filled(4, "8.500 Monthly")
}

test "an unfinished form says what it lacks" {
  (round, expected) = each(
    (RoundDraft { ..draft(:fill, tank(1), [barrel(2)]), date: none }, "Enter the date."),
    (draft(:fill, no_such_vessel, [barrel(2)]), "Choose the main vessel."),
    (draft(:fill, tank(1), [tank(1), no_such_vessel]), "Tick the vessels to work on."),
    (draft(:top_up, tank(1), [barrel(5)], " "), "Enter the total liters used."),
    (draft(:empty, tank(1), [barrel(5)], "-1"), "Write from 0 to 100,000,000 liters."),
    (
      draft(:empty, tank(1), [barrel(5)], "1,500"),
      "1,500 could be two numbers. Write 1500 or 1.5.",
    ),
  )
  _ = round.sheet(sample_book()) catch Mistake(mistake) {
    expect mistake.message == expected
    return
  }

  panic("it was taken")
}

test "lees that are blank or 0 make no loss" {
  sheet = draft(:empty, tank(1), [barrel(5)], each("", "0")).sheet(sample_book())
  expect sheet.entries.map(entry => entry.liters) == [Liters.units(218_000)]
}

fn reopened(book: Book) -> RoundDraft {
  RoundDraft.of(book, 900, 2000, :chilean) else panic("it has been saved")
}

// Barrel 6 loses 2 L just before a top-up, once that has been saved.
fn overtaken() -> Book {
  var book = sample_book()
  save(edit book, draft(:top_up, tank(4), [barrel(3), barrel(5), barrel(6)], "17.125"))
  earlier = Entry {
    ..book.entries[48],
    id: 50,
    date: book.entries[49].date,
    work: :loss(barrel(6)),
    liters: 2,
  }

  book.put_entry(earlier, 0)
  book
}

test "a round that's opened and saved again is unchanged" {
  var book = sample_book()
  save(edit book, draft(each(Job.all), tank(4), [barrel(3), barrel(5), barrel(7)], "17.125"))
  before = copy book
  save(edit book, reopened(book))
  expect book == before
}

test "each correction but the note's works a round out afresh" {
  var book = overtaken()
  saved = reopened(book)
  expect RoundDraft {
    ..saved,
    note: "New",
    turn: 1,
    used: Figure.typed("17.125", :english),
  }.keeps_liters(book)

  corrected = each(
    RoundDraft { ..saved, date: Date.of(2026, 12, 16) },
    RoundDraft { ..saved, main: tank(2) },
    RoundDraft { ..saved, ticks: Set.of([barrel(2), barrel(3), barrel(5), barrel(6)]) },
    RoundDraft { ..saved, ticks: Set.of([barrel(3), barrel(6)]) },
    RoundDraft { ..saved, used: Figure.typed("17.126", :english) },
    RoundDraft { ..saved, job: :fill },
  )
  save(edit book, corrected)
  expect book.levels_on(Date.of(2027, 1, 1) else panic("it's a date")).of(barrel(6)) == 225
  expect not RoundDraft { ..saved, turn: 0 }.keeps_liters(overtaken())
}

test "a vessel's entries keep their ids when another is unticked, so links to its lot still work" {
  var book = sample_book()
  save(edit book, draft(:fill, tank(2), [barrel(2), barrel(7)]))
  save(edit book, RoundDraft { ..reopened(book), ticks: Set.of([barrel(5), barrel(7)]) })
  expect book.round(900).map(entry => entry.id) == [2000, 1001]
}

// Draws a new round or a loss, on one of three days and at any turn, and tries to save it.
fn try_any_work(edit book: Book, edit rng: random.Rng, id: Int) {
  ids = book.vessels.map(vessel => vessel.id)
  (date, turn, main) = (Date.of(2026, 12, 1 + rng.below(3)), rng.below(9), ids[rng.below(ids.size)])
  if rng.below(3) == 0 {
    liters = Figure.of(1, :english)
    EntryDraft { id, kind: :loss, date, turn, from: main, liters }.save_in(edit book)
  } else {
    ticks = List.filled_by(3, _ => ids[6 + rng.below(8)])
    round = draft(Job.all[rng.below(3)], main, ticks, "{rng.below(20)}.{rng.below(1000)}")
    save(edit book, RoundDraft { ..round, id, first_entry_id: id, date, turn })
  }
}

test "among drawn work, rounds keep their liters, and make the wines that single entries would" {
  var rng = random.new(each(0..10)), book = sample_book()
  for step in 1..=60 {
    earlier = copy book.entries
    try_any_work(edit book, edit rng, step * 1000) catch failure {
      // The forms find a turn that's outside any round.
      expect failure is not Refusal(Refusal { problem: :broken_round, .. })
    }

    expect book.entries.filter(entry => entry.id < step * 1000) == earlier
  }

  expect book.entries.count(entry => entry.round is not none) > 10
  expect json.try_decode<Book>(json.encode(book)) == book
  singles = book.entries.map(entry => Entry { ..entry, round: none })
  typed = Book.of(Records { vessels: book.vessels, entries: singles })
  expect History.of(book).stops == History.of(typed).stops
}
