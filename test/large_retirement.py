#!/usr/bin/env python3
"""Brings back one of 400 retired barrels in the built page, retires it again, and fills the rest."""
import datetime, sys

sys.dont_write_bytecode = True
from harness.books import LITER, BookWriter
from harness.page import drive_page, expect

TANK = 1
VINTAGES = {2015: range(101, 301), 2016: range(301, 501), 2017: range(501, 701)}

DRIVER = """
await openBook("tbody tr", "B-600");
await click("Cellar", "nav a", "Cellar", ".vessels");
const opened = texts(".vessels strong");
await click("the list", ".retired summary", "Retired vessels (400)", ".retired[open]");
await click("Edit", "[aria-label='Edit B-400']", "Edit", "dialog [type=date]");
await type("early", "[type=date]", "2015-01-01", "dialog");
await click("refusal", "dialog button", "Save", "dialog [role=alert]");
const refused = texts("dialog [role=alert]");
await type("clear", "[type=date]", "", "dialog");
await click("bring back", "dialog button", "Save", ".retired summary", "(399)");
const brought_back = texts(".vessels strong");
await click("the barrel", ".vessels a", "B-400", "h1", "B-400");
await click("Edit vessel", "main button", "Edit vessel", "dialog [type=date]");
await type("last day", "[type=date]", "2017-06-30", "dialog");
await click("retire", "dialog button", "Save", "main:not(:has(dialog))");
await click("Cellar", "nav a", "Cellar", ".retired summary", "(400)");
await click("open a round", "header button", "Round", ".ticks");
await type("date", "[type=date]", "2018-12-31", ".ticks");
await type("main", ".fields:not(:has([type=date])) select", "1", ".tick-count");
await click("Tick all", "dialog button", "Tick all", ".totals");
const ticked = texts(".tick-count");
await click("save the round", "dialog button", "Save", ".level", "225 L");
const levels = texts(".level");
report({ opened, refused, brought_back, ticked, levels });
"""


def name(barrel):
    return f"B-{barrel - 100:03}"


def make_book():
    """Each vintage has 200 new barrels, which are topped up monthly. Only the last aren't sold."""
    writer = BookWriter()
    writer.add_vessel(TANK, "Tank", "tank", 100_000 * LITER)
    writer.day = datetime.date(2015, 4, 1)
    writer.press("Syrah", 2015, "El Alto", TANK, 60_000 * LITER)
    for year, barrels in VINTAGES.items():
        writer.day = datetime.date(year, 4, 1)
        for barrel in barrels:
            writer.add_vessel(barrel, name(barrel), "barrel", 225 * LITER)
            writer.move("transfer", TANK, barrel, 225 * LITER)
        for _ in range(12):
            writer.day += datetime.timedelta(days=30)
            with writer.round("top_up"):
                for barrel in barrels:
                    writer.lose(barrel, LITER)
                    writer.move("top_up", TANK, barrel, LITER)
        for barrel in barrels:
            writer.move("transfer", barrel, TANK, 225 * LITER)
            if year < 2017:
                writer.retire(barrel)
    return writer.book()


def main():
    seen, _ = drive_page(DRIVER, make_book())
    kept = [name(barrel) for barrel in VINTAGES[2017]]
    expect(
        seen,
        opened=["Tank", *kept],
        refused=["Its latest entry is on Mar 27, 2017, so its last day can't be before that."],
        brought_back=["Tank", "B-400", *kept],
        ticked=["200 ticked"],
        levels=["7,800 L"] + ["225 L"] * 200,
    )


if __name__ == "__main__":
    main()
