#!/usr/bin/env python3
"""Opens three busy vintages in the built page, and checks a bottling with Python's fractions."""
import collections, datetime, fractions, http.server, json, os, queue, random, shutil
import subprocess, sys, tempfile, threading

TANKS, BARRELS = range(1, 9), range(11, 51)
BLENDING_TANK, KEG = 9, 10

# A driver runs beside the page, works it as a person would, and posts what it saw. Each begins so.
BEGIN = """<iframe src="/" width="1400" height="900"></iframe><script type="module">
const all = selector => [...frames[0].document.querySelectorAll(selector)];
const pause = () => new Promise(resume => setTimeout(resume, 5));
async function find(selector, text = "") {
  for (;; await pause()) {
    const found = all(selector).find(element => element.textContent.includes(text));
    if (found) return found;
  }
}
const milliseconds = {};
async function click(selector, text, ...awaited) {
  const target = await find(selector, text), start = performance.now();
  target.click();
  await find(...awaited);
  milliseconds[text] = Math.round(performance.now() - start);
}
async function type(name, selector, text, ...awaited) {
  const field = await find(selector), start = performance.now();
  field.value = text;
  for (const kind of ["input", "change"]) {
    field.dispatchEvent(new frames[0].Event(kind, { bubbles: true }));
  }
  await pause();
  await find(...awaited);
  milliseconds[name] = Math.round(performance.now() - start);
}
const texts = selector => all(selector).map(element => element.textContent);
async function load(address, ...awaited) {
  const frame = document.querySelector("iframe"), start = performance.now();
  await new Promise(loaded => Object.assign(frame, { onload: loaded, src: address }));
  await find(...awaited);
  milliseconds.Reload = Math.round(performance.now() - start);
}
async function chooseBook() {
  const chosen = new DataTransfer(), input = await find("input[type=file]");
  chosen.items.add(new File([await (await fetch("/book.json")).text()], "book.json"));
  input.files = chosen.files;
  input.dispatchEvent(new frames[0].Event("change", { bubbles: true }));
}
"""
OPEN_BOOK = BEGIN + """
await click("nav a", "Book", "tbody tr");
await chooseBook();
"""
DRIVER = OPEN_BOOK + """
await click("dialog button", "Replace", "tbody a", "Reserva 2026");
await click("nav a", "Bench", ".answer");
await click("nav a", "Map", ".map");
await click("nav a", "Cellar", ".bottlings");
await click(".bottlings a", "Reserva 2026", ".map");
const fields = all(".by-field li").map(item => item.textContent);
fetch("/", { method: "POST", body: JSON.stringify({ fields, milliseconds }) });
</script>"""


class Cellar:
    """Writes a book, and keeps each vessel's exact liters from each field."""

    def __init__(self):
        self.entries, self.day = [], None
        self.wine = collections.defaultdict(collections.Counter)

    def held(self, vessel):
        return sum(self.wine[vessel].values())

    def record(self, work, liters):
        entry = dict(id=len(self.entries), date=str(self.day), work=work, liters=float(liters))
        self.entries.append(entry)

    def press(self, origin, into, liters):
        self.record({"pressing": [origin, into]}, liters)
        self.wine[into][origin["field"]] += fractions.Fraction(liters)

    def draw(self, work, source, liters):
        self.record(work, liters)
        part = liters / self.held(source)
        drawn = {field: amount * part for field, amount in self.wine[source].items()}
        self.wine[source].subtract(drawn)
        return drawn

    def move(self, kind, source, into, liters):
        self.wine[into].update(self.draw({kind: [source, into]}, source, liters))


def make_vintage(cellar, year, rng):
    """The keg is refilled from the barrels that it tops up, which makes the fractions long."""
    cellar.day = datetime.date(year, 3, 20)
    for tank in TANKS:
        origin = dict(grape=f"Grape {tank % 4}", year=year, field=f"Field {tank}")
        cellar.press(origin, tank, rng.randrange(1500, 3000))
    for barrel in BARRELS:
        cellar.move("transfer", TANKS[barrel % len(TANKS)], barrel, 225)
    for month in range(10):
        cellar.day += datetime.timedelta(days=30)
        cellar.move("transfer", BARRELS[month], KEG, 225)
        for barrel in BARRELS[month + 1:]:
            liters = fractions.Fraction(rng.randrange(5, 40), 10)
            cellar.draw({"loss": barrel}, barrel, liters)
            cellar.move("top_up", KEG, barrel, liters)
    for vessel in [*TANKS, *BARRELS[10:]]:
        cellar.move("transfer", vessel, BLENDING_TANK, cellar.held(vessel))
    bottling = dict(name=f"Reserva {year}", size="standard", label_id=1)
    return cellar.draw({"bottling": [BLENDING_TANK, bottling]}, BLENDING_TANK, 12_000)


def make_book():
    """Returns the book, and the lines that its last bottling should show."""
    cellar, rng = Cellar(), random.Random(1)
    for year in (2024, 2025, 2026):
        bottled = make_vintage(cellar, year, rng)
    vessels = [dict(id=n, name=f"Tank {n}", kind="tank", capacity=50_000) for n in range(1, 11)]
    vessels += [dict(id=n, name=f"Barrel {n}", kind="barrel", capacity=225) for n in BARRELS]
    claim = dict(fruit=dict(facet="year", names=["2026"]), minimum=50)
    labels = [dict(id=1, name="Reserva", claims=[claim])]
    largest_first = collections.Counter(bottled).most_common()
    lines = [f"{field} {liters * 10_000 // 12_000 / 100:g}%" for field, liters in largest_first]
    return dict(vessels=vessels, entries=cellar.entries, labels=labels), lines


def drive_page(driver, book):
    chromium = os.environ.get("CHROME_PATH") or shutil.which("chromium")
    if not chromium:
        with open(os.environ["SKIP_FILE"], "w") as reason:
            reason.write("Chromium wasn't found.")
        sys.exit()
    reports = queue.Queue()
    extras = {"/driver": driver, "/book.json": json.dumps(book)}

    class Handler(http.server.SimpleHTTPRequestHandler):
        def __init__(self, *args):
            super().__init__(*args, directory=os.environ["SITE"])

        def reply(self, text):
            self.send_response(200)
            self.send_header("Content-Type", "text/html")
            self.end_headers()
            self.wfile.write(text.encode())

        def do_GET(self):
            if self.path in extras:
                self.reply(extras[self.path])
                return
            if "." not in self.path:  # The page draws each screen's address itself.
                self.path = "/"
            super().do_GET()

        def do_POST(self):
            report = json.loads(self.rfile.read(int(self.headers["Content-Length"])))
            self.reply("")
            reports.put(report)

        def log_message(self, *args):
            pass

    server = http.server.ThreadingHTTPServer(("127.0.0.1", 0), Handler)
    threading.Thread(target=server.serve_forever, daemon=True).start()
    address = f"http://127.0.0.1:{server.server_port}/driver"
    with tempfile.TemporaryDirectory(ignore_cleanup_errors=True) as profile:
        options = ["--headless", "--no-sandbox", "--lang=en-US", f"--user-data-dir={profile}"]
        browser = subprocess.Popen([chromium, *options, address], stderr=subprocess.DEVNULL)
        try:
            return reports.get(timeout=120)
        finally:
            browser.terminate()
            browser.wait()


def main():
    book, expected = make_book()
    report = drive_page(DRIVER, book)
    print(f"{len(book['entries'])} entries took these milliseconds: {report['milliseconds']}")
    if report["fields"] != expected:
        sys.exit(f"The page shows {report['fields']}, and not {expected}.")


if __name__ == "__main__":
    main()
