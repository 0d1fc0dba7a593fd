// Two vintages at a small, imaginary estate in Colchagua, for a first visit to explore.
import time { Date }
import ./rules/book { Book, Records }
import ./rules/entry { Bottling, Entry, Vessel, VesselId, Work }
import ./rules/label { Claim, Label }
import ./rules/origin { Facet, Fruit, Origin }
import ./rules/units { Percent, Volume }

pub fn sample_book() -> Book {
  var entries = List<Entry>()
  for (day, work, liters, note) in first_year() + second_year() {
    date = Date.parse(day) else panic("the sample has a bad date")
    entries.push(Entry { id: entries.size + 1, date, work, liters, note })
  }

  Book.of(Records { vessels: vessels(), entries, labels: labels() }) catch _ {
    panic("the sample has an impossible entry")
  }
}

pub fn tank(number: Int) -> VesselId { number }
pub fn barrel(number: Int) -> VesselId { 10 + number }
pub fn tinaja(number: Int) -> VesselId { 20 + number }

pub const keg = 31

fn vessels() -> List<Vessel> {
  var all = List<Vessel>()
  tank_sizes: List<Volume> = [3000, 3000, 2000, 2000, 1000, 2500]
  for at, capacity in tank_sizes {
    all.push(Vessel { id: tank(at + 1), name: "Tank {at + 1}", kind: :tank, capacity })
  }

  for number in 1..=8 {
    capacity: Volume = if number <= 6 { 225 } else { 500 }
    all.push(Vessel { id: barrel(number), name: "Barrel {number}", kind: :barrel, capacity })
  }

  for number in 1..=2 {
    all.push(Vessel { id: tinaja(number), name: "Tinaja {number}", kind: :tinaja, capacity: 600 })
  }

  all + [Vessel { id: keg, name: "Topping keg", kind: :keg, capacity: 50 }]
}

fn at_least(minimum: Percent, facet: Facet, names: List<Text>) -> Claim {
  Claim { fruit: Fruit { facet, names }, minimum }
}

fn labels() -> List<Label> {
  vintage = at_least(85, :year, ["2025"])
  estate = at_least(100, :field, ["El Espino", "Los Boldos", "Cerro Alto", "La Ladera"])
  cabernet = at_least(85, :grape, ["Cabernet Sauvignon"])
  [
    Label {
      id: 1,
      name: "Estate Carménère",
      claims: [at_least(85, :grape, ["Carménère"]), vintage, estate],
    },
    Label {
      id: 2,
      name: "Single-field Cabernet",
      claims: [cabernet, vintage, at_least(95, :field, ["Cerro Alto"])],
    },
    Label {
      id: 3,
      name: "House red",
      claims: [at_least(75, :grape, ["Carignan", "Syrah"]), at_least(75, :year, ["2025"])],
    },
  ]
}

fn press(grape: Str, year: Int, field: Str, into: VesselId) -> Work {
  :pressing(Origin { grape, year, field }, into)
}

fn bottle(from: VesselId, name: Str, label_id: Int) -> Work {
  :bottling(from, Bottling { name, size: :standard, label_id })
}

type Line = (Text, Work, Volume, Text)

fn first_year() -> List<Line> {
  [
    ("2025-03-21", press("Carignan", 2025, "Doña Elvira", tinaja(1)), 560, "Our neighbor's fruit"),
    ("2025-03-28", press("Syrah", 2025, "La Ladera", tank(5)), 820, ""),
    ("2025-04-08", press("Cabernet Sauvignon", 2025, "Cerro Alto", tank(3)), 1850, ""),
    ("2025-04-24", press("Carménère", 2025, "El Espino", tank(1)), 1900, ""),
    ("2025-04-29", press("Carménère", 2025, "Los Boldos", tank(1)), 700, "Picked before the rain"),
    ("2025-05-20", :loss(tank(1)), 110, "Lees"),
    ("2025-05-20", :loss(tank(3)), 70, "Lees"),
    ("2025-05-20", :loss(tank(5)), 35, "Lees"),
    ("2025-06-03", :transfer(tank(1), barrel(1)), 225, "New oak"),
    ("2025-06-03", :transfer(tank(1), barrel(2)), 225, ""),
    ("2025-06-03", :transfer(tank(1), barrel(3)), 225, ""),
    ("2025-06-05", :transfer(tank(3), barrel(7)), 500, ""),
    ("2025-06-05", :transfer(tank(5), barrel(4)), 225, ""),
    ("2025-06-05", :transfer(tank(5), keg), 50, "Kept for topping up"),
    ("2025-09-02", :loss(barrel(1)), 6, "Evaporation"),
    ("2025-09-02", :top_up(keg, barrel(1)), 6, ""),
    ("2025-09-02", :loss(barrel(2)), 5.5, "Evaporation"),
    ("2025-09-02", :top_up(keg, barrel(2)), 5.5, ""),
    ("2025-09-02", :loss(barrel(3)), 6.5, "Evaporation"),
    ("2025-09-02", :top_up(keg, barrel(3)), 6.5, ""),
    ("2025-10-14", :transfer(tinaja(1), tank(4)), 420, ""),
    ("2025-10-14", :transfer(tank(5), tank(4)), 360, ""),
    ("2025-10-14", :transfer(tank(3), tank(4)), 120, "For backbone"),
    ("2025-11-06", bottle(tank(4), "Tinto del Patio 2025", 3), 900, ""),
  ]
}

// The Cabernet ends up a glassful short of its vintage claim, at 84.9986%.
fn second_year() -> List<Line> {
  [
    ("2026-01-20", :loss(barrel(7)), 14, "Evaporation"),
    ("2026-01-20", :top_up(keg, barrel(7)), 14, ""),
    ("2026-03-19", press("País", 2026, "Doña Elvira", tinaja(2)), 540, ""),
    ("2026-04-10", press("Cabernet Sauvignon", 2026, "Cerro Alto", tank(4)), 1700, ""),
    ("2026-04-27", press("Carménère", 2026, "El Espino", tank(2)), 2650, ""),
    ("2026-05-19", :loss(tank(2)), 105, "Lees"),
    ("2026-06-09", :transfer(tank(1), tank(6)), 1500, "The Gran Reserva blend"),
    ("2026-06-09", :transfer(barrel(1), tank(6)), 225, ""),
    ("2026-06-09", :transfer(barrel(2), tank(6)), 225, ""),
    ("2026-06-09", :transfer(tank(3), tank(6)), 150, ""),
    ("2026-06-09", :transfer(tank(2), tank(6)), 120, "To freshen it"),
    ("2026-06-16", :transfer(tank(2), barrel(5)), 225, ""),
    ("2026-06-16", :transfer(tank(2), barrel(6)), 150, ""),
    ("2026-06-16", :transfer(tank(5), barrel(6)), 75, "A trial blend"),
    ("2026-06-16", :transfer(tank(4), barrel(8)), 500, ""),
    ("2026-07-21", bottle(tank(6), "Gran Reserva 2025", 1), 1800, ""),
    ("2026-07-21", :loss(tank(6)), 12, "Filter and hoses"),
    ("2026-08-11", :transfer(barrel(7), tank(3)), 500, ""),
    ("2026-08-11", :transfer(tank(4), tank(3)), 266.5, ""),
    ("2026-09-01", bottle(tank(3), "Cerro Alto 2025", 2), 1350, ""),
    ("2026-10-06", :transfer(tinaja(2), barrel(1)), 130, ""),
    ("2026-10-06", :transfer(tinaja(1), barrel(1)), 95, "Old vines together"),
    ("2026-11-17", :loss(barrel(3)), 9, "Evaporation"),
    ("2026-11-17", :top_up(tank(4), barrel(3)), 9, ""),
    ("2026-11-17", :loss(barrel(5)), 7, "Evaporation"),
  ]
}
