#!/usr/bin/env python3
"""Opens three busy vintages in the built page, and checks a bottling with Python's fractions."""
import collections, datetime, fractions, random, sys

sys.dont_write_bytecode = True
from harness.page import drive_page, expect

TANKS, BARRELS = range(1, 9), range(11, 51)
BLENDING_TANK, KEG = 9, 10

DRIVER = """
await openBook("tbody a", "Reserva 2026");
await click("Bench", "nav a", "Bench", ".answer");
await click("Map", "nav a", "Map", ".map");
await click("Cellar", "nav a", "Cellar", ".bottlings");
await click("the bottling", ".bottlings a", "Reserva 2026", ".map");
report({ fields: texts(".by-field li") });
"""


class Cellar:
    """Writes a book, and keeps each vessel's exact liters from each field."""

    def __init__(self):
        self.entries, self.day = [], None
        self.wine = collections.defaultdict(collections.Counter)

    def held(self, vessel):
        return sum(self.wine[vessel].values())

    def record(self, work, liters):
        entry = dict(id=len(self.entries), date=str(self.day), work=work, liters=float(liters))
        self.entries.append(entry)

    def press(self, origin, into, liters):
        self.record({"pressing": [origin, into]}, liters)
        self.wine[into][origin["field"]] += fractions.Fraction(liters)

    def draw(self, work, source, liters):
        self.record(work, liters)
        part = liters / self.held(source)
        drawn = {field: amount * part for field, amount in self.wine[source].items()}
        self.wine[source].subtract(drawn)
        return drawn

    def move(self, kind, source, into, liters):
        self.wine[into].update(self.draw({kind: [source, into]}, source, liters))


def make_vintage(cellar, year, rng):
    """The keg is refilled from the barrels that it tops up, which makes the fractions long."""
    cellar.day = datetime.date(year, 3, 20)
    for tank in TANKS:
        origin = dict(grape=f"Grape {tank % 4}", year=year, field=f"Field {tank}")
        cellar.press(origin, tank, rng.randrange(1500, 3000))
    for barrel in BARRELS:
        cellar.move("transfer", TANKS[barrel % len(TANKS)], barrel, 225)
    for month in range(10):
        cellar.day += datetime.timedelta(days=30)
        cellar.move("transfer", BARRELS[month], KEG, 225)
        for barrel in BARRELS[month + 1:]:
            liters = fractions.Fraction(rng.randrange(5, 40), 10)
            cellar.draw({"loss": barrel}, barrel, liters)
            cellar.move("top_up", KEG, barrel, liters)
    for vessel in [*TANKS, *BARRELS[10:]]:
        cellar.move("transfer", vessel, BLENDING_TANK, cellar.held(vessel))
    bottling = dict(name=f"Reserva {year}", size="standard", label_id=1)
    return cellar.draw({"bottling": [BLENDING_TANK, bottling]}, BLENDING_TANK, 12_000)


def make_book():
    """Returns the book, and the lines that its last bottling should show."""
    cellar, rng = Cellar(), random.Random(1)
    for year in (2024, 2025, 2026):
        bottled = make_vintage(cellar, year, rng)
    vessels = [dict(id=n, name=f"Tank {n}", kind="tank", capacity=50_000) for n in range(1, 11)]
    vessels += [dict(id=n, name=f"Barrel {n}", kind="barrel", capacity=225) for n in BARRELS]
    claim = dict(fruit=dict(facet="year", names=["2026"]), minimum=50)
    labels = [dict(id=1, name="Reserva", claims=[claim])]
    largest_first = collections.Counter(bottled).most_common()
    lines = [f"{field} {liters * 10_000 // 12_000 / 100:g}%" for field, liters in largest_first]
    return dict(vessels=vessels, entries=cellar.entries, labels=labels), lines


def main():
    book, expected = make_book()
    seen, _ = drive_page(DRIVER, book)
    expect(seen, fields=expected)


if __name__ == "__main__":
    main()
