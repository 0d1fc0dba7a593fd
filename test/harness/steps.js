// The steps that a driver takes. It runs beside the page, works it as a person would, and reports
// what it saw. A step ends when `awaited`, a selector and perhaps some text, is on the page.
const all = selector => [...frames[0].document.querySelectorAll(selector)];
const texts = selector => all(selector).map(element => element.textContent);
const pause = () => new Promise(resume => setTimeout(resume, 5));

async function find(selector, text = "") {
  for (;; await pause()) {
    const found = all(selector).find(element => element.textContent.includes(text));
    if (found) return found;
  }
}

// Each step's name and milliseconds, in the order that they were taken.
const timings = [];

async function timed(name, act, awaited) {
  const start = performance.now();
  await act();
  await pause();
  await find(...awaited);
  timings.push([name, Math.round(performance.now() - start)]);
}

async function click(name, selector, text, ...awaited) {
  const target = await find(selector, text);
  await timed(name, () => target.click(), awaited);
}

async function type(name, selector, text, ...awaited) {
  const field = await find(selector);
  await timed(name, () => {
    field.value = text;
    for (const kind of ["input", "change"]) {
      field.dispatchEvent(new frames[0].Event(kind, { bubbles: true }));
    }
  }, awaited);
}

async function load(name, address, ...awaited) {
  const frame = document.querySelector("iframe");
  const go = loaded => Object.assign(frame, { onload: loaded, src: address });
  await timed(name, () => new Promise(go), awaited);
}

// Opens the script's book, on a screen that has "Open a copy".
async function openCopy(...awaited) {
  const chosen = new DataTransfer(), input = await find("input[type=file]");
  chosen.items.add(new File([await (await fetch("/book.json")).text()], "book.json"));
  input.files = chosen.files;
  input.dispatchEvent(new frames[0].Event("change", { bubbles: true }));
  await click("open the book", "dialog button", "Replace", ...awaited);
}

async function openBook(...awaited) {
  await click("Book", "nav a", "Book", "tbody tr");
  await openCopy(...awaited);
}

function report(seen) {
  fetch("/", { method: "POST", body: JSON.stringify({ seen, timings }) });
}
