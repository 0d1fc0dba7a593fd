#!/usr/bin/env python3
"""Times the built page on years of racking 200 barrels, and on downloading a slower book."""
import collections, datetime, json, sys

sys.dont_write_bytecode = True
from harness.page import drive_page, expect

TANK, TOPPING_TANK, BARRELS = 1, 2, range(101, 301)

DRIVER = """
await openBook(".opener");
await click("Cellar", "nav a", "Cellar", ".bottlings li");
const balance = texts(".balance dd");
await load("reload", "/", ".bottlings li");

await click("Record", "header button", "Record", "dialog");
await click("Loss", "dialog button", "Loss", "dialog [aria-pressed=true]", "Loss");
await type("date", "[type=date]", "2026-06-01", "dialog");
await type("from", "dialog select", "2", "dialog");
await type("liters", "dialog [inputmode=decimal]", "1", "dialog");
await click("save the loss", "dialog button", "Save", ".toast", "Saved the loss of 1 L from Topping tank");
await click("open a round", "header button", "Round", ".ticks");
await click("Cancel", "dialog button", "Cancel", ".vessels");
const topping = texts(".vessels .level")[1];
await click("the bottling", ".bottlings li:last-child a", "Syrah", ".by-year li");
const years = texts(".by-year li"), fields = texts(".by-field b");
report({ balance, topping, years, fields });
"""

DOWNLOADER = """
await click("Book", "nav a", "Book", "tbody tr");
await click("/download", "main a", "/download", "main h1", "Download");
await openCopy("[aria-label=Undo]:enabled");
await load("reload", "/download", "main button", "Download");
const file = new Promise(offered => frames[0].URL.createObjectURL = blob => (offered(blob), "#"));
await click("Download", "main button", "Download", "main");
report({ copy: await (await file).text() });
"""


def share_out(total, weights):
    shares = [total * weight // sum(weights) for weight in weights]
    spare = total - sum(shares)
    return [share + (at < spare) for at, share in enumerate(shares)]


class Cellar:
    """Writes a book, with rounds as the form would work them out. Amounts are in milliliters."""

    def __init__(self, sizes):
        self.sizes, self.held, self.entries, self.day = sizes, collections.Counter(), [], None

    def record(self, work, amount, source=None, into=None):
        self.held[source] -= amount
        self.held[into] += amount
        entry = dict(id=len(self.entries), date=str(self.day), work=work, liters=amount / 1000)
        if amount:
            self.entries.append(entry)

    def move(self, kind, source, into, amount):
        self.record({kind: [source, into]}, amount, source, into)

    def lose(self, source, amount):
        self.record({"loss": source}, amount, source)

    def room(self, barrel):
        return self.sizes[barrel] - self.held[barrel]

    def end_round(self, job, start):
        for entry in self.entries[start:]:
            entry["round"] = dict(id=start, job=job, size=len(self.entries) - start)

    def fill(self):
        start = len(self.entries)
        for barrel in BARRELS:
            self.move("transfer", TANK, barrel, min(self.held[TANK], self.room(barrel)))
        self.end_round("fill", start)

    def top_up(self):
        start, barrels = len(self.entries), [barrel for barrel in BARRELS if self.held[barrel]]
        evaporated = 500_000 - sum(map(self.room, barrels))
        for barrel, lost in zip(barrels, share_out(evaporated, [self.sizes[b] for b in barrels])):
            self.lose(barrel, lost)
            self.move("top_up", TOPPING_TANK, barrel, self.room(barrel))
        self.end_round("top_up", start)

    def empty(self):
        start = len(self.entries)
        for barrel, lees in zip(BARRELS, share_out(310_000, [self.held[b] for b in BARRELS])):
            self.lose(barrel, lees)
            self.move("transfer", barrel, TANK, self.held[barrel])
        self.end_round("empty", start)

    def make_vintage(self, year, field_count):
        self.day = datetime.date(year, 4, 10)
        for field in range(field_count):
            origin = dict(grape="Syrah", year=year, field=f"Field {field + 1}")
            self.record({"pressing": [origin, TANK]}, 56_000_000 // field_count, into=TANK)
        self.fill()
        self.move("transfer", TANK, TOPPING_TANK, self.held[TANK])
        for month in range(1, 11):
            self.day += datetime.timedelta(days=30)
            self.top_up()
            if month % 3 == 0:
                self.empty()
                self.fill()
        self.day += datetime.timedelta(days=20)
        self.empty()
        self.move("transfer", TANK, TOPPING_TANK, 400_000)
        bottling = dict(name=f"Syrah {year}", size="standard")
        self.record({"bottling": [TANK, bottling]}, self.held[TANK] // 750 * 750, TANK)
        self.lose(TANK, self.held[TANK])


def make_book(last_year, field_count, larger_barrels):
    sizes = {n: 228_000 if n in larger_barrels else 225_000 for n in BARRELS}
    cellar = Cellar(sizes)
    for year in range(2022, last_year + 1):
        cellar.make_vintage(year, field_count)
    tanks = {TANK: "Tank", TOPPING_TANK: "Topping tank"}
    vessels = [dict(id=n, name=name, kind="tank", capacity=60_000) for n, name in tanks.items()]
    for n, size in sizes.items():
        vessels.append(dict(id=n, name=f"B-{n}", kind="barrel", capacity=size // 1000))
    return dict(vessels=vessels, entries=cellar.entries, labels=[])


def make_tangled_book():
    """Two wines are poured back and forth, so their exact shares would take gigabytes."""
    book, cellar = make_book(2021, 0, []), Cellar({})
    cellar.day = datetime.date(2022, 4, 10)
    for field in range(50):
        origin = dict(grape="Syrah", year=2022, field=f"Field {field + 1}")
        cellar.record({"pressing": [origin, 1 + field % 2]}, 1_000_000 + field)
    for pour in range(10_000):
        cellar.move("transfer", TANK, TOPPING_TANK, 100_000 + pour)
        cellar.move("transfer", TOPPING_TANK, TANK, 99_999 + pour)
    return {**book, "entries": cellar.entries}


def limit_time(timings, steps, most_seconds):
    for step in steps:
        slowest = max(milliseconds for name, milliseconds in timings if name == step)
        if slowest > most_seconds * 1000:
            sys.exit(f"The step '{step}' took {slowest} ms.")


def download(book):
    """Returns the copy that the page gives without working out any mixture."""
    seen, timings = drive_page(DOWNLOADER, book)
    limit_time(timings, [step for step, _ in timings], most_seconds=5)
    copy = json.loads(seen["copy"])
    for part, records in book.items():
        for record, copied in zip(records, copy[part], strict=True):
            if any(copied[key] != value for key, value in record.items()):
                sys.exit(f"The copy has {copied}, and not {record}.")
    return copy


def check(book, entry_count, most_seconds, **expected):
    assert len(book["entries"]) == entry_count
    seen, timings = drive_page(DRIVER, book)
    expect(seen, **expected)
    limit_time(timings, ["open the book", "reload", "save the loss", "open a round"], most_seconds)


def main():
    download(make_tangled_book())
    check(
        make_book(2024, 8, []),
        entry_count=19_110,
        most_seconds=5,
        balance=["168,000 L", "19,200 L", "130,844.25 L", "17,955.75 L"],
        topping="19,199 L",
        years=["2024 94.28%", "2023 3.67%", "2022 2.04%"],
        fields=["12.5%"] * 8,
    )
    check(
        download(make_book(2025, 20, BARRELS[100:])),
        entry_count=25_528,
        most_seconds=10,
        balance=["224,000 L", "24,400 L", "175,623 L", "23,977 L"],
        topping="24,399 L",
        years=["2025 93.33%", "2024 3.18%", "2023 2.25%", "2022 1.22%"],
        fields=["5%"] * 20,
    )


if __name__ == "__main__":
    main()
