#!/usr/bin/env python3
"""Opens three busy vintages in the built page, and checks a bottling with Python's fractions."""
import collections, datetime, fractions, random, sys

sys.dont_write_bytecode = True
from harness.books import LITER, BookWriter
from harness.page import drive_page, expect

TANKS, BARRELS = range(1, 9), range(11, 51)
BLENDING_TANK, KEG = 9, 10

DRIVER = """
await openBook("tbody a", "Reserva 2026");
await click("Bench", "nav a", "Bench", ".answer");
await click("Map", "nav a", "Map", ".map");
await click("Cellar", "nav a", "Cellar", ".bottlings");
await click("the bottling", ".bottlings a", "Reserva 2026", ".map");
report({ fields: texts(".by-field li") });
"""


def write_vintage(writer, year, rng):
    """The keg is refilled from the barrels that it tops up, which makes the fractions long."""
    writer.day = datetime.date(year, 3, 20)
    for tank in TANKS:
        amount = rng.randrange(1500, 3000) * LITER
        writer.press(f"Grape {tank % 4}", year, f"Field {tank}", tank, amount)
    for barrel in BARRELS:
        writer.move("transfer", TANKS[barrel % len(TANKS)], barrel, 225 * LITER)
    for month in range(10):
        writer.day += datetime.timedelta(days=30)
        writer.move("transfer", BARRELS[month], KEG, 225 * LITER)
        for barrel in BARRELS[month + 1:]:
            amount = rng.randrange(5, 40) * LITER // 10
            writer.lose(barrel, amount)
            writer.move("top_up", KEG, barrel, amount)
    for vessel in [*TANKS, *BARRELS[10:]]:
        writer.move("transfer", vessel, BLENDING_TANK, writer.held[vessel])
    writer.bottle(BLENDING_TANK, 12_000 * LITER, name=f"Reserva {year}", label_id=1)


def make_book():
    writer, rng = BookWriter(), random.Random(1)
    for tank in [*TANKS, BLENDING_TANK, KEG]:
        writer.add_vessel(tank, f"Tank {tank}", "tank", 50_000 * LITER)
    for barrel in BARRELS:
        writer.add_vessel(barrel, f"Barrel {barrel}", "barrel", 225 * LITER)
    writer.add_label(1, "Reserva", 50, "year", ["2026"])
    for year in (2024, 2025, 2026):
        write_vintage(writer, year, rng)
    return writer.book()


def last_bottled(entries):
    """A plain model. Returns the exact liters that the last bottling has from each field."""
    wines = collections.defaultdict(collections.Counter)

    def draw(source, liters):
        part = liters / wines[source].total()
        drawn = collections.Counter({field: held * part for field, held in wines[source].items()})
        wines[source].subtract(drawn)
        return drawn

    for entry in entries:
        liters = fractions.Fraction(str(entry["liters"]))
        match entry["work"]:
            case {"pressing": [origin, into]}:
                wines[into][origin["field"]] += liters
            case {"transfer": [source, into]} | {"top_up": [source, into]}:
                wines[into].update(draw(source, liters))
            case {"loss": source}:
                draw(source, liters)
            case {"bottling": [source, _]}:
                bottled = draw(source, liters)
    return bottled


def main():
    book = make_book()
    seen, _ = drive_page(DRIVER, book)
    largest_first = last_bottled(book["entries"]).most_common()
    lines = [f"{field} {liters * 10_000 // 12_000 / 100:g}%" for field, liters in largest_first]
    expect(seen, fields=lines)


if __name__ == "__main__":
    main()
