#!/usr/bin/env python3
"""Tops up 200 barrels in the built page, after a year of such rounds, and checks each one's liters."""
import datetime, sys

sys.dont_write_bytecode = True
from harness.books import LITER, BookWriter
from harness.page import drive_page, expect

TANK, TOPPING_TANK, BARRELS = 1, 2, range(101, 301)
MONTHS = int(sys.argv[1]) if len(sys.argv) > 1 else 12

DRIVER = """
await openBook(".opener");
await click("open a round", "header button", "Round", ".ticks");
await type("date", "[type=date]", "2020-12-31", ".ticks");
await click("Top up", "dialog button", "Top up", "dialog [inputmode=decimal]");
await type("main", ".fields:has([inputmode]) select", "2", ".tick-count");
await type("ticks", "dialog select[aria-label]", "1", ".tick-count", "200 ticked");
await type("total", "dialog [inputmode=decimal]", "300", ".totals", "300 L");
await type("total again", "dialog [inputmode=decimal]", "8000.123", ".totals", "8,000.123 L");
await type("note", "dialog [placeholder=Optional]", "Monthly", ".totals");
await type("search", ".finding input", "B-00", ".tick-count", "191 of them");

// Only the lines that are in view are drawn.
const lines = new Map(), warned = texts(".lost-labels p");
for (; lines.size < 200; await pause()) {
  for (const line of all(".line")) lines.set(line.cells[0].textContent, line.cells[1].textContent);
  all(".line").at(-1).scrollIntoView();
}
const shown = [...lines.values()];
await click("save the round", "dialog button", "Save", "tbody tr", "8,000.123 L");
await click("its entries", ".opener", "Top-up round", ".round-entries li");
const saved = texts(".round-entries li");
await click("Cellar", "nav a", "Cellar", ".vessels");
await click("Add a vessel", "main button", "Add a vessel", "dialog input");
await type("name", "dialog input", "B-201", "dialog");
await type("count", "dialog [inputmode=numeric]", "200", "dialog", "counts up");
await click("save the vessels", "dialog button", "Save", ".vessels li", "B-400");
report({ shown, warned, saved });
"""


def make_book():
    writer = BookWriter()
    for tank in (TANK, TOPPING_TANK):
        writer.add_vessel(tank, f"Tank {tank}", "tank", 100_000 * LITER)
    writer.add_label(1, "Syrah", 90, "grape", ["Syrah"])

    def press(grape, into, liters):
        writer.press(grape, 2015, field=grape, into=into, amount=liters * LITER)

    writer.day = datetime.date(2015, 4, 1)
    press("Syrah", TANK, 45_000)
    press("Syrah", TOPPING_TANK, 19_001)
    for barrel in BARRELS:
        writer.add_vessel(barrel, f"B-{barrel - 100:03}", "barrel", 225 * LITER)
        writer.move("transfer", TANK, barrel, 225 * LITER)
    for month in range(1, MONTHS + 1):
        writer.day += datetime.timedelta(days=30)

        # The topping wine changes each month, which makes the fractions long.
        press(f"Grape {month % 5}", TOPPING_TANK, 300 + month)
        with writer.round("top_up"):
            for barrel in BARRELS:
                amount = 1501 + month + (barrel < 150)
                writer.lose(barrel, amount)
                writer.move("top_up", TOPPING_TANK, barrel, amount)
    press("País", TOPPING_TANK, 60_000)
    return writer.book()


def main():
    seen, _ = drive_page(DRIVER, make_book())

    # Each barrel's share is 40 L, and the first 123 get a spare milliliter.
    names = [f"B-{n:03}" for n in range(1, 201)]
    shown = ["40.001 L"] * 123 + ["40 L"] * 77
    saved = []
    for name, liters in zip(names, shown):
        saved += [f"Loss of {liters} from {name}", f"Top-up of {liters} from Tank 2 to {name}"]
    warned = [f"{', '.join(names)} would no longer hold Syrah."]
    expect(seen, shown=shown, warned=warned, saved=saved)


if __name__ == "__main__":
    main()
