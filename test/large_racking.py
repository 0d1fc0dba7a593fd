#!/usr/bin/env python3
"""Times the built page on years of racking 200 barrels, and on downloading a slower book."""
import datetime, json, sys

sys.dont_write_bytecode = True
from harness.books import LITER, BookWriter
from harness.page import drive_page, expect

TANK, TOPPING_TANK, BARRELS = 1, 2, range(101, 301)

DRIVER = """
await openBook(".opener");
await click("Cellar", "nav a", "Cellar", ".bottlings li");
const balance = texts(".balance dd");
await load("reload", "/", ".bottlings li");

await click("Record", "header button", "Record", "dialog");
await click("Loss", "dialog button", "Loss", "dialog [aria-pressed=true]", "Loss");
await type("date", "[type=date]", "2026-06-01", "dialog");
await type("from", "dialog select", "2", "dialog");
await type("liters", "dialog [inputmode=decimal]", "1", "dialog");
const saved = "Saved the loss of 1 L from Topping tank";
await click("save the loss", "dialog button", "Save", ".toast", saved);
await click("open a round", "header button", "Round", ".ticks");
await click("Cancel", "dialog button", "Cancel", ".vessels");
const topping = texts(".vessels .level")[1];
await click("the bottling", ".bottlings li:last-child a", "Syrah", ".by-year li");
const years = texts(".by-year li"), fields = texts(".by-field b");
report({ balance, topping, years, fields });
"""

DOWNLOADER = """
await click("Book", "nav a", "Book", "tbody tr");
await click("/download", "main a", "/download", "main h1", "Download");
await openCopy("[aria-label=Undo]:enabled");
await load("reload", "/download", "main button", "Download");
const file = new Promise(offered => frames[0].URL.createObjectURL = blob => (offered(blob), "#"));
await click("Download", "main button", "Download", "main");
report({ copy: await (await file).text() });
"""


def share_out(total, weights):
    shares = [total * weight // sum(weights) for weight in weights]
    spare = total - sum(shares)
    return [share + (at < spare) for at, share in enumerate(shares)]


# These three write a round on all the barrels, as the form would work it out.
def fill(writer):
    with writer.round("fill"):
        for barrel in BARRELS:
            writer.move("transfer", TANK, barrel, min(writer.held[TANK], writer.room(barrel)))


def top_up(writer):
    barrels = [barrel for barrel in BARRELS if writer.held[barrel]]
    evaporated = 500 * LITER - sum(map(writer.room, barrels))
    losses = share_out(evaporated, [writer.capacity[barrel] for barrel in barrels])
    with writer.round("top_up"):
        for barrel, lost in zip(barrels, losses):
            writer.lose(barrel, lost)
            writer.move("top_up", TOPPING_TANK, barrel, writer.room(barrel))


def empty(writer):
    losses = share_out(310 * LITER, [writer.held[barrel] for barrel in BARRELS])
    with writer.round("empty"):
        for barrel, lees in zip(BARRELS, losses):
            writer.lose(barrel, lees)
            writer.move("transfer", barrel, TANK, writer.held[barrel])


def write_vintage(writer, year, field_count):
    writer.day = datetime.date(year, 4, 10)
    for field in range(field_count):
        writer.press("Syrah", year, f"Field {field + 1}", TANK, 56_000 * LITER // field_count)
    fill(writer)
    writer.move("transfer", TANK, TOPPING_TANK, writer.held[TANK])
    for month in range(1, 11):
        writer.day += datetime.timedelta(days=30)
        top_up(writer)
        if month % 3 == 0:
            empty(writer)
            fill(writer)
    writer.day += datetime.timedelta(days=20)
    empty(writer)
    writer.move("transfer", TANK, TOPPING_TANK, 400 * LITER)
    writer.bottle(TANK, writer.held[TANK] // 750 * 750, name=f"Syrah {year}")
    writer.lose(TANK, writer.held[TANK])


def empty_cellar(larger_barrels=()):
    writer = BookWriter()
    writer.add_vessel(TANK, "Tank", "tank", 60_000 * LITER)
    writer.add_vessel(TOPPING_TANK, "Topping tank", "tank", 60_000 * LITER)
    for barrel in BARRELS:
        liters = 228 if barrel in larger_barrels else 225
        writer.add_vessel(barrel, f"B-{barrel}", "barrel", liters * LITER)
    return writer


def make_racked_book(years, field_count, larger_barrels=()):
    writer = empty_cellar(larger_barrels)
    for year in years:
        write_vintage(writer, year, field_count)
    return writer.book()


def make_tangled_book():
    """Two wines are poured back and forth, so their exact shares would take gigabytes."""
    writer = empty_cellar()
    writer.day = datetime.date(2022, 4, 10)
    for field in range(50):
        into = (TANK, TOPPING_TANK)[field % 2]
        writer.press("Syrah", 2022, f"Field {field + 1}", into, 1000 * LITER + field)
    for pour in range(10_000):
        writer.move("transfer", TANK, TOPPING_TANK, 100 * LITER + pour)
        writer.move("transfer", TOPPING_TANK, TANK, 100 * LITER + pour - 1)
    return writer.book()


def limit_time(timings, steps, most_seconds):
    for step in steps:
        slowest = max(milliseconds for name, milliseconds in timings if name == step)
        if slowest > most_seconds * 1000:
            sys.exit(f"The step '{step}' took {slowest} ms.")


def download(book):
    """Returns the copy that the page gives without working out any mixture."""
    seen, timings = drive_page(DOWNLOADER, book)
    limit_time(timings, [step for step, _ in timings], most_seconds=5)
    copy = json.loads(seen["copy"])
    for part, records in book.items():
        for record, copied in zip(records, copy[part], strict=True):
            if any(copied[key] != value for key, value in record.items()):
                sys.exit(f"The copy has {copied}, and not {record}.")
    return copy


def check(book, entry_count, most_seconds, **expected):
    assert len(book["entries"]) == entry_count
    seen, timings = drive_page(DRIVER, book)
    expect(seen, **expected)
    limit_time(timings, ["open the book", "reload", "save the loss", "open a round"], most_seconds)


def main():
    download(make_tangled_book())
    check(
        make_racked_book(range(2022, 2025), field_count=8),
        entry_count=19_110,
        most_seconds=5,
        balance=["168,000 L", "19,200 L", "130,844.25 L", "17,955.75 L"],
        topping="19,199 L",
        years=["2024 94.28%", "2023 3.67%", "2022 2.04%"],
        fields=["12.5%"] * 8,
    )
    check(
        download(make_racked_book(range(2022, 2026), field_count=20, larger_barrels=BARRELS[100:])),
        entry_count=25_528,
        most_seconds=10,
        balance=["224,000 L", "24,400 L", "175,623 L", "23,977 L"],
        topping="24,399 L",
        years=["2025 93.33%", "2024 3.18%", "2023 2.25%", "2022 1.22%"],
        fields=["5%"] * 20,
    )


if __name__ == "__main__":
    main()
