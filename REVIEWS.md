# Reviews

## 2027-01-08, at f11b74a

One bug was found. The built page was worked in Chromium:

- Last days that were half typed, impossible or cleared, a date moved past one and back, and retiring through Undo, a reload and a copy.
- 257 random entries, rounds, corrections, deletions, retirements and Undos. After each, Cellar's vessels, levels, balance and verdicts matched exact fractions in Python.
- Percentages, bottles and years as they're typed in Chile and in English, a double click on Delete, a file cut short, and two tabs with storage full.
- Books of 40 to 200 barrels, over one to ten vintages.

### Bug: with 200 barrels that are racked, each change takes minutes, and in the end the page can't be opened

**Input.** Have a Tank and a Topping tank of 60,000 L each, and 200 barrels of 225 L. Each year from 2022, with every round on all the barrels:

1. On April 10, press 56,000 L of Syrah into Tank, in equal parts from 8 fields. Fill from Tank, and transfer the rest to Topping tank.
2. Ten times, 30 days apart, Top up from Topping tank with 500 L. After the third, sixth and ninth, rack: Empty into Tank with 310 L of lees, and Fill from it.
3. 20 days later, Empty into Tank with 310 L of lees. Transfer 400 L to Topping tank, bottle as much as possible, and record what's left as a loss.

That's 18 rounds a year. The books were generated, and opened with "Open a copy". Six of the first year's rounds were also entered in the form, which gave the same entries. Then a loss of 1 L from Topping tank was recorded.

**Right answer.** Each book opens, and the loss saves, in a few seconds. All of them fit in the browser's storage, and README.md gives "about a second" for 200 barrels that are topped up for three years. Python works out every exact mixture of the four-year book in 0.2 s.

**What the page did.** It froze for this long, on 4 cores with up to three browsers running:

| Book | Entries | Opening it | Saving the loss |
|-|-|-|-|
| 1 year | 6,370 | 3 s | 1 s |
| 2 years | 12,740 | 13 s | 13 s |
| 3 years | 19,110 | 46 s | 42 s |
| 4 years | 25,480 | 104 s | 162 s |
| 3 years, with the last 100 barrels of 228 L | 19,110 | 103 s | 152 s |
| 4 years, with those barrels, and 20 fields | 25,528 | **the tab crashed** after 10 minutes | |

With the 3-year book, a reload and opening the form for a round each took over 50 s too. Its last bottling's shares were right.

After the crash, a new tab on Book crashed as well, after 9 minutes. **So the saved book can't be downloaded, corrected or replaced from the page.**

### For the owner to decide

README.md gives each of these, and each was tried.

- **A barrel that was sold full can't be retired** until its wine is recorded as a loss, so wine that was sold counts as Lost. The ticket doesn't give that refusal.
- **A retired vessel's old liters can't be corrected if that leaves wine in it.** With Barrel 2 retired, changing entry 33 to 220 L is refused until its last day is cleared. Last days are cleared and set one vessel at a time, even for a round of 200.
- **The slider can't show a vessel on its last day, if that's the date of the book's latest entry.** Give Barrel 7 a last day of 2026-11-17, and the stop that says Nov 17, 2026 doesn't have it.
- **"Start over" can lose the old book sooner than its question says.** That says "You can undo that until you leave the page", but one save in another tab ends Undo too.
- **Full storage ends saving.** The page warns, but can't put old vintages aside. The cellar above takes about 1 MB a year, of 5 MB or so.
- **Escape drops a half-filled round,** with all of its ticks, and doesn't ask.
- **A file whose label has lost its claims opens without a warning.** Cerro Alto 2025 then shows Holds, though it fails in the sample. It takes a file that was edited by hand.
