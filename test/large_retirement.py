#!/usr/bin/env python3
"""Brings back one of 400 retired barrels in the built page, retires it again, and fills the rest."""
import datetime, sys

sys.dont_write_bytecode = True
from harness.page import drive_page, expect

TANK = 1
VINTAGES = {2015: range(101, 301), 2016: range(301, 501), 2017: range(501, 701)}

DRIVER = """
await openBook("tbody tr", "B-600");
await click("Cellar", "nav a", "Cellar", ".vessels");
const opened = texts(".vessels strong");
await click("the list", ".retired summary", "Retired vessels (400)", ".retired[open]");
await click("Edit", "[aria-label='Edit B-400']", "Edit", "dialog [type=date]");
await type("early", "[type=date]", "2015-01-01", "dialog");
await click("refusal", "dialog button", "Save", "dialog [role=alert]");
const refused = texts("dialog [role=alert]");
await type("clear", "[type=date]", "", "dialog");
await click("bring back", "dialog button", "Save", ".retired summary", "(399)");
const brought_back = texts(".vessels strong");
await click("the barrel", ".vessels a", "B-400", "h1", "B-400");
await click("Edit vessel", "main button", "Edit vessel", "dialog [type=date]");
await type("last day", "[type=date]", "2017-06-30", "dialog");
await click("retire", "dialog button", "Save", "main:not(:has(dialog))");
await click("Cellar", "nav a", "Cellar", ".retired summary", "(400)");
await click("open a round", "header button", "Round", ".ticks");
await type("date", "[type=date]", "2018-12-31", ".ticks");
await type("main", ".fields:not(:has([type=date])) select", "1", ".tick-count");
await click("Tick all", "dialog button", "Tick all", ".totals");
const ticked = texts(".tick-count");
await click("save the round", "dialog button", "Save", ".level", "225 L");
const levels = texts(".level");
report({ opened, refused, brought_back, ticked, levels });
"""


def name(barrel):
    return f"B-{barrel - 100:03}"


def make_book():
    """Each vintage has 200 new barrels, which are topped up monthly. Only the last aren't sold."""
    entries, vessels = [], [dict(id=TANK, name="Tank", kind="tank", capacity=100_000)]

    def record(work, liters, **more):
        entries.append(dict(id=len(entries), date=str(day), work=work, liters=liters, **more))

    day = datetime.date(2015, 4, 1)
    record({"pressing": [dict(grape="Syrah", year=2015, field="El Alto"), TANK]}, 60_000)
    for year, barrels in VINTAGES.items():
        day = datetime.date(year, 4, 1)
        for barrel in barrels:
            record({"transfer": [TANK, barrel]}, 225)
        for _ in range(12):
            day += datetime.timedelta(days=30)
            round = dict(id=len(entries), job="top_up", size=2 * len(barrels))
            for barrel in barrels:
                record({"loss": barrel}, 1, round=round)
                record({"top_up": [TANK, barrel]}, 1, round=round)
        sold = dict(last_day=str(day)) if year < 2017 else {}
        for barrel in barrels:
            record({"transfer": [barrel, TANK]}, 225)
            vessels.append(dict(id=barrel, name=name(barrel), kind="barrel", capacity=225, **sold))
    return dict(vessels=vessels, entries=entries, labels=[])


def main():
    seen, _ = drive_page(DRIVER, make_book())
    kept = [name(barrel) for barrel in VINTAGES[2017]]
    expect(
        seen,
        opened=["Tank", *kept],
        refused=["Its latest entry is on Mar 27, 2017, so its last day can't be before that."],
        brought_back=["Tank", "B-400", *kept],
        ticked=["200 ticked"],
        levels=["7,800 L"] + ["225 L"] * 200,
    )


if __name__ == "__main__":
    main()
