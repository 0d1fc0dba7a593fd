# Reviews

## 2027-01-08, at f11b74a

One bug was found. The built page was worked in Chromium:

- Last days that were half typed, impossible or cleared, a date moved past one and back, and retiring through Undo, a reload and a copy.
- 257 random entries, rounds, corrections, deletions, retirements and Undos. After each, Cellar's vessels, levels, balance and verdicts matched exact fractions in Python.
- Percentages, bottles and years as they're typed in Chile and in English, a double click on Delete, a file cut short, and two tabs with storage full.
- Books of 40 to 200 barrels, over one to ten vintages.

### Bug: with 200 barrels that are racked, each change takes minutes, and in the end the page can't be opened

**Input.** Have a Tank and a Topping tank of 60,000 L each, and 200 barrels of 225 L. Each year from 2022, with every round on all the barrels:

1. On April 10, press 56,000 L of Syrah into Tank, in equal parts from 8 fields. Fill from Tank, and transfer the rest to Topping tank.
2. Ten times, 30 days apart, Top up from Topping tank with 500 L. After the third, sixth and ninth, rack: Empty into Tank with 310 L of lees, and Fill from it.
3. 20 days later, Empty into Tank with 310 L of lees. Transfer 400 L to Topping tank, bottle as much as possible, and record what's left as a loss.

That's 18 rounds a year. The books were generated, and opened with "Open a copy". Six of the first year's rounds were also entered in the form, which gave the same entries. Then a loss of 1 L from Topping tank was recorded.

**Right answer.** Each book opens, and the loss saves, in a few seconds. All of them fit in the browser's storage, and README.md gives "about a second" for 200 barrels that are topped up for three years. Python works out every exact mixture of the four-year book in 0.2 s.

**What the page did.** It froze for this long, on 4 cores with up to three browsers running:

| Book | Entries | Opening it | Saving the loss |
|-|-|-|-|
| 1 year | 6,370 | 3 s | 1 s |
| 2 years | 12,740 | 13 s | 13 s |
| 3 years | 19,110 | 46 s | 42 s |
| 4 years | 25,480 | 104 s | 162 s |
| 3 years, with the last 100 barrels of 228 L | 19,110 | 103 s | 152 s |
| 4 years, with those barrels, and 20 fields | 25,528 | **the tab crashed** after 10 minutes | |

With the 3-year book, a reload and opening the form for a round each took over 50 s too. Its last bottling's shares were right.

After the crash, a new tab on Book crashed as well, after 9 minutes. **So the saved book can't be downloaded, corrected or replaced from the page.**

### For the owner to decide

README.md gives each of these, and each was tried.

- **A barrel that was sold full can't be retired** until its wine is recorded as a loss, so wine that was sold counts as Lost. The ticket doesn't give that refusal.
- **A retired vessel's old liters can't be corrected if that leaves wine in it.** With Barrel 2 retired, changing entry 33 to 220 L is refused until its last day is cleared. Last days are cleared and set one vessel at a time, even for a round of 200.
- **The slider can't show a vessel on its last day, if that's the date of the book's latest entry.** Give Barrel 7 a last day of 2026-11-17, and the stop that says Nov 17, 2026 doesn't have it.
- **"Start over" can lose the old book sooner than its question says.** That says "You can undo that until you leave the page", but one save in another tab ends Undo too.
- **Full storage ends saving.** The page warns, but can't put old vintages aside. The cellar above takes about 1 MB a year, of 5 MB or so.
- **Escape drops a half-filled round,** with all of its ticks, and doesn't ask.
- **A file whose label has lost its claims opens without a warning.** Cerro Alto 2025 then shows Holds, though it fails in the sample. It takes a file that was edited by hand.

## 2027-01-08, a second review, at dc5962e

One new bug was found. The code hasn't changed since the review above, so its bug is still open. This one looked elsewhere, in the built page in Chromium:

- The label's form, with names that are typed, pasted and picked, and ended by Enter, Tab or Save.
- 306 stops of ten random books. Their mixtures, "Where it is now" and each bottling's flows from the vines matched exact fractions in Python, and so did 206 of the bench's limits. Each map was drawn in every direction, with and without top-ups.
- Maps of 200 barrels over three years, with mixtures that stay simple. The slowest took 7 s. A round of 1,200 barrels, a round at a phone's width, and 105 changes to a book of 16,851 entries followed by 100 Undos.
- Undo in a tab that was frozen, or left and reached by Back, while another saved. A browser that was killed a second after a save, and a saved book cut short.
- Santiago's time zone, seven more browser languages, the years 9999 and 20266, markup and control characters through a copy, and Book's search.

### Bug: typing "Cuartel 1" and Enter in a label claims Cuartel 12, so the wrong wine holds

**Input.** Start from the sample, in an English or a Chilean browser.

1. Press 150 L of Merlot from the field Cuartel 12 into Barrel 7. Then press 150 L of Merlot from Cuartel 1 into Barrel 2.
2. Add a label named Cuartel 1, with at least 85% "from these fields". Type `Cuartel 1` in full, press Enter, and Save.
3. Bottle each barrel with that label.

**Right answer.** The claim is for Cuartel 1, which is exactly what was typed, and is a field in the book. Barrel 2's bottling holds, and Barrel 7's fails. Ending the name with Tab or Save does give that claim. Numbered blocks are common, and they aren't picked in the order of their numbers.

**What the page did.** It saved a claim for **Cuartel 12.** Barrel 7's bottling, which has no wine from Cuartel 1, shows "Cuartel 1 label, Holds", and was saved with no warning. Barrel 2's, which is all from Cuartel 1, shows Fails. The form and the label's card do show "Cuartel 12", but nothing says that it isn't what was typed.

Enter also gives Cuartel 12 if Cuartel 1 hasn't been pressed yet.

### For the owner to decide

Each of these was tried. README.md gives the rules behind the first and the last.

- **A browser that's set to Latin American Spanish (es-419), and not Chilean, reads 1.500 as 1.5 L.** A pressing of `1.500` is saved without a question, and the page shows 10,721.5 L as an English browser does. Only the browser's language decides, and the page has no setting for it.
- **A comma splits a name in a label, though not in a pressing.** With fields named "Cuartel 3" and "Cuartel 3, norte", typing the second claims "Cuartel 3" and "norte". Then only the wrong field's wine passes. Picking it from the list works.
- **Correcting a pressing's date leaves its harvest year,** even if that was left blank to follow the date. A pressing that's moved from 2025 to 2026 still counts as 2025 for a label, and the page doesn't ask.
- **Book's search can't pick out one numbered vessel.** In the sample, `Barrel 2` lists all 25 entries that name any barrel, of which 4 name Barrel 2. With quotes, it finds none.
- **A label can't correct its own spelling.** If it claims "malbec" before any is pressed, changing that to "Malbec" saves "malbec" again, and so does the first pressing of "Malbec".
