"""Serves the built page, and has a driver work it in Chromium with the steps in steps.js."""
import http.server, json, os, pathlib, queue, shutil, subprocess, sys, tempfile, threading

STEPS = pathlib.Path(__file__).with_name("steps.js").read_text()


def drive_page(driver, book):
    """Runs a driver, and prints its timings. Returns what it saw, and those timings."""
    chromium = os.environ.get("CHROME_PATH") or shutil.which("chromium")
    if not chromium:
        with open(os.environ["SKIP_FILE"], "w") as reason:
            reason.write("Chromium wasn't found.")
        sys.exit()
    reports = queue.Queue()
    page = '<iframe src="/" width="1400" height="900"></iframe><script type="module">'
    extras = {"/driver": f"{page}{STEPS}{driver}</script>", "/book.json": json.dumps(book)}

    class Handler(http.server.SimpleHTTPRequestHandler):
        def __init__(self, *args):
            super().__init__(*args, directory=os.environ["SITE"])

        def reply(self, text):
            self.send_response(200)
            self.send_header("Content-Type", "text/html")
            self.end_headers()
            self.wfile.write(text.encode())

        def do_GET(self):
            if self.path in extras:
                self.reply(extras[self.path])
                return
            if "." not in self.path:  # The page draws each screen's address itself.
                self.path = "/"
            super().do_GET()

        def do_POST(self):
            report = json.loads(self.rfile.read(int(self.headers["Content-Length"])))
            self.reply("")
            reports.put(report)

        def log_message(self, *args):
            pass

    server = http.server.ThreadingHTTPServer(("127.0.0.1", 0), Handler)
    threading.Thread(target=server.serve_forever, daemon=True).start()
    address = f"http://127.0.0.1:{server.server_port}/driver"
    with tempfile.TemporaryDirectory(ignore_cleanup_errors=True) as profile:
        options = ["--headless", "--no-sandbox", "--lang=en-US", f"--user-data-dir={profile}"]
        browser = subprocess.Popen([chromium, *options, address], stderr=subprocess.DEVNULL)
        try:
            report = reports.get(timeout=120)
        finally:
            browser.terminate()
            browser.wait()

    listed = ", ".join(f"{step} {milliseconds}" for step, milliseconds in report["timings"])
    print(f"{len(book['entries'])} entries took these milliseconds: {listed}", flush=True)
    return report["seen"], report["timings"]


def expect(seen, **expected):
    for what in sorted(seen.keys() | expected.keys()):
        if seen[what] != expected[what]:
            sys.exit(f"The page has {what} {seen[what]}, and not {expected[what]}.")
