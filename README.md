# What Is in This Barrel

A wine lot browser. It follows blends, splits and top-ups back to vineyard blocks, works out what each bottling is made of, and tests what its label may claim. It runs in the browser with no server, and opens on an imaginary estate in Colchagua.

It's written in Stet, whose pages are experimental. It has been tried only in Chromium.

    stet run --watch                   # serves it at http://127.0.0.1:8080
    stet prove --thorough
    stet test --thorough --scripts     # needs Node 22.15 or later, Chromium and Python 3.10
    stet release                       # writes the site to site/dist

## Using it

- **Record** enters a pressing, a transfer, a top-up, a loss or a bottling, on any date.
- **Round** fills, tops up or empties many vessels at once.
- **Cellar** shows the vessels, now or on an earlier day. Pick a vessel or a bottling to see its mixture by grape, year and field, a map back to its vines and on to its bottles, and where each of its liters is now.
- **Map** draws the whole book at once. Under any map, "List the flows" gives the liters in each river.
- **Bench** says how much of each other wine can be added before a claim fails, or how much would mend one that fails already. Try an amount, and record it if you like it.
- **Labels** is where you set the claims and their percentages.
- **Book** lists the entries to correct or delete. It's kept only in this browser, so download a copy there.

**If a book is too slow to open,** close any tab that's frozen, and in a new one type the site's address with `/download` after it, as in http://127.0.0.1:8080/download. That screen works out no mixtures. It downloads the same copy that Book does, and can open a copy or start over. As for a reload of any screen, the host has to answer that address with index.html.

## Rounds

A round is one job, with one date, place in its day and note. You choose a main vessel and tick any others, which are worked in the order that Cellar shows them. You can tick all that match a search, or start from an earlier round's ticks. Its liters are worked out from the levels just before it.

| Job | You give | Each ticked vessel |
|-|-|-|
| **Fill,** from the main vessel | nothing more | gets a transfer of all it has room for. If the wine runs out, one is part filled and the rest get none. |
| **Top up,** from the main vessel | the total liters used | ends full. The total first covers the room that the book shows, and less than that is refused. The rest is evaporation, which is shared by capacity, and recorded as a loss before each top-up. |
| **Empty,** into the main vessel | the total lees, where blank means 0 | loses its share of the lees, by the liters that it holds, and all the rest is transferred. |

- Top up and Empty skip empty vessels. To rack, Empty and then Fill.
- Shared liters are rounded down to the milliliter, and the spare milliliters go one each to the first vessels. So the top-ups add up to exactly your total, and an emptying's losses to exactly your lees.
- There are no entries of 0 L. A vessel that gets no entry isn't in the round, so it isn't ticked when you correct that round or start from it.
- A round is refused if it moves no wine between vessels, or if any entry, in it or later, would be impossible.
- **What's saved is what the form showed:** each vessel's liters moved, lost and held afterward. For each vessel that's poured into, the form also names any label that its wine holds just before the round and fails just after. That doesn't stop the save.
- Typed liters, later dates, warnings about bottlings and two tabs follow the rules for an entry, once for the round.
- **A round is in the book whole or not at all.** It's one row in Book, which opens to list its entries, and which a search for any of its vessels finds. It's corrected, deleted, undone and redone only as a whole, and no entry can go inside it.
- Changing other entries never changes a round's liters, and nor does correcting only its note. Any other correction works it out afresh.
- Mixtures, maps and the balance treat its entries as if you'd typed each one.

**"Add a vessel" takes a count,** from 1 to 200, of one kind and size. Above 1, the name must end in a number, which counts up and keeps any leading zeros: B-09, B-10. If any name is taken, none is added. One Undo removes them all.

## Retiring a vessel

To retire a vessel, edit it and give it a **last day.** Clearing that date brings it back, in its old place.

- A last day can't be after today, by the browser's calendar. Nor can it be before the vessel's latest entry, and then the page gives that entry's date.
- **No entry names a vessel after its last day.**
- **A retired vessel ends its last day empty.** So one that holds wine can't be retired, and it's refused to record, correct or delete an entry or a round if that would leave wine in one. To make such a change, clear the last day first. If a barrel was sold full, record its wine as a loss.
- **Retiring a vessel, or bringing it back, changes no bottling's mixture or verdict.** Its name stays taken, and its entries, lots and place on maps stay.
- Cellar shows it up to and including its last day, but not on a later day, or now. The slider's last stop is now, though it bears the date of the latest entry.
- Below the vessels, on any day, Cellar lists all the retired ones with their last days, and you can edit each there. The list starts closed, and is absent if there are none.
- A form doesn't offer it if its date is after that last day, or blank. In such a round, "Tick all", a search and an earlier round's ticks leave it out.
- If you choose it and then move the date past its last day, its field goes blank, and saving is refused with the reason. A tick on it stops counting, and the form names it as left out.
- **If a round would leave wine in a retired vessel that no later entry names, its form says so at once,** and it can't be saved. The form names the vessel and its last day, and says that you can leave it out or clear that day. If the vessel has wine already, as when a correction no longer empties it, leaving it out wouldn't help, so the form says to empty it.
- Retiring is one change for Undo, and follows the rules for two tabs. A book that was saved before there were last days opens with nothing retired.

## Writing liters

**In a browser whose language marks decimals with a comma, the page writes liters everywhere as a field there would take them.** They have no thousands mark, a point for decimals, and a fourth decimal of 0 only where three could be two numbers. In Chile that's 2050, 426.5, 2003.946 and 46.0540. Counts of bottles have no thousands mark there either. Other browsers show 2,050 L and 46.054 L. It's the decimal mark that decides, so a South African browser gets plain liters, though its language is English.

In a field, the page writes liters in that plain way in every browser: 225, 266.5, 1500. A figure that it filled in, and that you leave alone, is saved exactly. So saving a form without touching its liters never changes them.

Write yours the same way, to the milliliter at most. A point marks decimals in any browser, and so does a comma if the browser's language uses one, as Chilean Spanish does.

**A typed figure that could be two numbers is refused,** with a sentence that gives both ways to write it. That's a figure with one to three digits that don't begin with 0, then one mark, then exactly three digits. With a comma, it's refused in every browser. With a point, it's refused if the browser's language marks thousands with one.

| Typed | Is refused | For thousands, write | For decimals, write |
|-|-|-|-|
| 1,500 | in every browser | 1500 | 1.5, or 1,5 in Chile |
| 220.000 | in a Chilean browser | 220000 | 220 |
| 56.054 | in a Chilean browser | 56054 | 56.0540 or 56,0540, with a fourth decimal of 0 |

0.375 and 1500.125 can each be only one number, so they're taken. Once you edit a figure that the page filled in, it counts as typed, even if you put it back as it was.

## How wine is judged

- Each of a label's claims is judged by itself. "85% Carménère" and "85% from 2025" needn't be the same 85%. The sample's percentages are examples, and not a statement of any law.
- Changing a label judges its earlier bottlings afresh.
- **When recording, correcting or deleting an entry, or changing a label, turns a bottling from Holds to Fails, the page warns at once,** naming each such bottling and its label. The change is still saved, and Undo takes it back. A bottling that failed already is named only when it's the entry that's saved. Undo, Redo and replacing the book give no warning.
- A loss takes wine as it's mixed, even if it's evaporation or lees.
- A field is a vineyard block.

## The rules, and what's proved

The rules and their proofs are in site/src/rules, site/src/bench and site/src/forms. They're about what the page works out. **What a screen draws is only tested, and so is nearly all that a form does with what you type.**

| What's proved | Where |
|-|-|
| **No entry takes more than its vessel held at that time,** or pours in more than there was room for. That's true of every book, including after an entry is backdated, corrected or deleted, and when a file is opened. | book.stet |
| No entry moves wine into the vessel that it came from, or tops up an empty one. | book.stet |
| The book refuses to save or delete an entry or a round only if that would break a rule in this table. A refused change leaves the book as it was. | book.stet, levels.stet |
| A saved entry is in the book once, at its place in its day, and a deleted one is gone. The others keep their order. A file's entries are put in order by date, and each day's keep the order that they had. | book.stet |
| **A round is in the book whole or not at all.** In every book, each round has all of its entries, one straight after another, with one job, date and note. | book.stet, whole_rounds.stet |
| Saving or deleting a round changes no other entry, and saving or deleting a single entry changes no round's liters. | book.stet |
| **A saved round's top-ups add up to exactly the form's total, and an emptying's losses to exactly the lees.** | round_draft.stet, workings.stet |
| When liters are shared out, each share is rounded down to the milliliter, and the spare milliliters go one each to the first. That a round shares evaporation by capacity, and lees by the liters held, is only tested. | workings.stet |
| **A round is saved with just the figures that its form worked out:** the liters that each vessel moves, loses and then holds. | round_draft.stet, sheet.stet |
| A round's warning picks a label exactly when a vessel that's poured into passes it before the round and fails it after. That it starts from the right wines is only tested. | lost_labels.stet |
| Adding several vessels adds them all, and changes nothing else. | book.stet |
| Changing or removing a vessel or a label changes no entry. A vessel's new size is refused only if it has held more, and a removal only if an entry names that vessel or label. | book.stet |
| **No entry names a vessel after its last day, and a retired vessel ends empty.** That's true of every book, and the book refuses a last day for no other reason. That the form refuses one after today is only tested. | book.stet, retirement.stet |
| On any day, or now, Cellar's list leaves out just the vessels that are retired by then, and none of those holds wine. A round counts every tick, except on such a vessel or on its main one. | book.stet, round_draft.stet |
| A round's remark picks just the retired vessels that it leaves wine in and that no later entry names, with their last days and liters. That it starts from the right levels and later entries is only tested. | retirement.stet |
| **Retiring a vessel, or bringing it back, changes no bottling's mixture or verdict.** | book.stet, judgment.stet |
| No change gives two entries, vessels or labels the same id, which would keep the saved book from opening. | book.stet |
| **Every liter is accounted for.** At the end of any day, what was pressed equals what's in vessels, plus what was bottled, plus what was lost, and each of those is what the entries add up to. | levels.stet, book.stet |
| **Drawing wine off never changes the proportions left behind,** and what's drawn has those same proportions. | cellar.stet |
| Pouring two wines together keeps exactly the liters of each grape, year and field, and the shares add up to 100%. | cellar.stet, blend.stet |
| The wine that's looked up for a vessel on any day has exactly the liters and the mixture that the entries up to that day give it. So do the wines that the bench and the labels' screen offer now, and none is left out. | history.stet |
| Each bottling has its entry's date and liters, and exactly the mixture that its vessel held at that time. There are no bottles without an entry. | history.stet |
| A bottling that the form makes has the label that was chosen, and that label is in the book. | entry_draft.stet |
| The date of an entry or a round needs confirming exactly when it's after today, and is new or has been changed. | entry_draft.stet, timing.stet |
| A label's claim counts just the fruit whose grape, year or field is one of its names, letter for letter. | origin.stet |
| A mixture by grape, year or field lists each name in the wine once, with its exact share, largest first. Those shares add up to 100%. | mixture.stet |
| **Label claims are judged on unrounded shares.** | label.stet |
| **A bottling that holds before a change and fails after it is picked for a warning,** with its name and its label's. The only other one that's picked is a failing bottling that you've just saved. | judgment.stet |
| A share that's rounded for showing is on the same side of every minimum as the exact one. | share.stet |
| Respelling a grape or a field throughout the book changes no share and no verdict, unless the book has the new spelling already. The page does that only when you correct accents, capitals or what can't be seen. **Any other correction to a name changes just that pressing, and can change a verdict.** | book.stet, respelling.stet |
| An amount is within the bench's limits, for a label or for one claim, just when the wine that the bench mixes would pass. That's to the milliliter, for amounts up to 100 million liters. | trial.stet, allowance.stet |
| The bench's first suggestion, which may be 0, is never more than can be poured. It keeps the label if any amount that can be poured would. | trial.stet |

The mixture that the entries give is what you'd get on paper, by a weighted average at each pour. reckoning.stet defines it.

**Where the proofs stop.**

- They say that an answer is right if it comes, and not that it comes soon, or at all.
- They start from the entry or the vessel that a form hands to the book. That it's the one you typed is only tested, apart from what the table says of a bottling's label and a round's liters.
- Whenever a book is opened or changed, the page also gives each grape and field one spelling. That step is only tested, and the table's "changes nothing else" and the like don't cover it.

These are **checked on every call,** and aren't proved:

- Fractions are canceled with a library's greatest common divisor, which has to divide exactly.
- The random ids of a new round's entries, and of vessels that are added together, aren't in use already.
- A total that's too large for its type panics, and doesn't wrap around.

These are **only tested:**

- Where one lot ends and the next begins, the flows between stops, finding a stop by its address, the vessel's size that the bench is given, and that no wine or bottling is listed twice. Every stop and every day is compared exactly with a plain model, on random books of six origins and five vessels.
- The order in which a round works its vessels, which it skips, how much each gets, and when a round is refused before the book sees it. Each job is compared with a model that pours a milliliter at a time, on random cellars. One round of 200 barrels is saved in the built page and read back.
- Whether a correction changes only a round's note, and so keeps its liters.
- That a round with nothing after it is refused only for a reason that its form gave already, on random rounds.
- The totals and remarks in a round's form, its row in Book, and the names of vessels that are added together.
- Which vessels a form's fields and ticks offer, the list of retired vessels, and that one comes back in its old place. A book with 400 retired barrels is worked in the built page.
- That each screen asks for the right wine and day. One random book is read back from the page day by day. One of 2,361 entries is opened in the built page and compared with Python's fractions.
- That racking doesn't make the exact shares needlessly long, on random barrels. Two books with years of racking are timed in the built page, and their last bottlings are read back.
- That /download waits for no mixture. It's timed on a book whose exact shares would take gigabytes.
- Following wine backward and forward. The liters on a map and under "Where it is now" are floats, shown to a tenth. Nothing is judged by them.
- That names which differ only in accents, capitals or what can't be seen get one spelling, and that those which differ by n and ñ stay apart.
- That a label claims just the names that were typed or chosen. Names that are parts of one another are typed at random, and ended in each way. Each mark of punctuation is tried in a pressing, and then in a label.
- That a harvest year follows a corrected date just when it should, through random corrections.
- Reading and writing the liters in a field, and that the bench's verdicts and a form's saved liters follow that field. These are tried with random amounts and steps, in English and in Chilean Spanish.
- That liters can be typed as they're shown. Each screen is compared with an English one, in Chilean Spanish and in French. A total of over 100 million liters is more than a field takes.
- That every change reaches the warning with the right books, and that the warning is shown. Changes of each kind are drawn at random, and compared with the stored book's verdicts.
- That one tab doesn't undo another's work, by a form that was left open or by Undo, even when storage is full.
- The forms, including the place that they give an entry in its day and that they ask about a later date, the wording of limits and refusals, saving, the JSON of a file, undo, and all that's drawn.

## Other things that you'd notice

- Volumes are exact to the milliliter. Shares are shown rounded down to a hundredth of a percent, so a list may add up to a little under 100%.
- Entries of one day happen in the order that the form sets. "Now" means after the book's last entry, even if that's in the future.
- **Before it saves an entry that's dated after today,** by the browser's calendar, the page asks, and gives the date. If you decline, nothing is saved and the form keeps what you typed. A correction that leaves the date as it was doesn't ask, and nor does opening a book.
- **If a saved pressing's harvest year is the year of its date, it follows a corrected date,** and the form shows that before you save. One that differed stays, and so does one that you type during the correction. A blank one is the year of the date.
- A vessel begins a new lot when it's filled from empty, or when more is poured in after some has moved on. So wine is never traced to fruit that arrived after it left.
- A single top-up needs room, so record the evaporation as a loss first.
- "As much as possible" goes by the levels at that time. So for a backdated entry, it may offer an amount that's then refused because a later entry needs it.
- A round's search is for part of a vessel's name, so "Barrel 1" also matches Barrel 10. Ticks that a search hides stay ticked, and the form counts them.
- A round's form says at once if the round itself is impossible. A clash with a later entry shows when you save.
- Book's search matches each word separately, so it can't pick out Barrel 2. In the sample, that search lists every entry that names any barrel.
- In Book, a round takes one number, and its volume is the liters that it moved.
- A bottling fills whole bottles. One that fails its label is still recorded, with a warning.
- A claim may name several grapes, years or fields, which count together.
- **A label claims only names that you typed or chose.** Enter, Tab, Save, a comma and a semicolon each take a name as it's typed, whether or not the book has it yet, and a known name gets the book's spelling. To take a name that's offered, click it, or reach it with the arrow keys and press Enter.
- The bench's limit is the label's alone. It says beside that how much wine and room there is.
- A verdict on the bench is always for the amount that its field shows. While the field has no amount, the bench shows only the limits and what to write, and nothing can be recorded. A 0 shows the wine as it is.
- Names that differ only in accents, capitals, extra spaces or invisible characters are the same grape or field. Correcting those in one pressing corrects them everywhere. If a label, a saved book or an opened file spells a name in several ways, they all take the spelling that was first pressed, or else first claimed.
- **ñ is its own letter,** in the names of fields, grapes and vessels, whether it's written ñ, Ñ or as an n and a combining tilde. So La Peña and La Pena are two fields, and correcting one to the other changes only that pressing. A search for "Dona" still offers Doña Elvira. A saved book that spells a name with both n and ñ opens with two names, however old it is.
- A vessel or a label that an entry names can't be removed. Such a vessel can be retired.
- A map of more than 150 flows starts with its top-ups switched off. Mixtures always count them. Colors repeat after twelve names.
- A saved book that can't be read is kept, and Book offers it as a download from then on.
- If the browser can't save a change, the page says so, and has the browser ask before it's closed. That tab then keeps to its own copy if another tab saves, so download it there.
- Undo goes back 100 changes, and forgets them at a reload or when another tab saves. If two tabs save within a few milliseconds, one change may be lost.
- A form can't be saved if another tab has changed or deleted its entry, round, vessel or label since it was opened. A round's figures follow another tab's entries, and it isn't saved if they changed after you pressed Save.

## Limits

- **A new grape or field can't have a comma or a semicolon in its name,** since those separate the names in a label. A pressing refuses one, unless the book has that name already. To claim such a name, choose it from the label's list, since typing it gives two names.
- A half-filled form isn't kept. Escape and a reload drop it without asking, and so does Back for a label or a vessel.
- After "Start over" or "Open a copy", only Undo has the old book, until a reload or another tab's save.
- An opened file is checked for its liters, its ids, that its rounds are whole and that its entries fit its last days, and isn't held to the forms' other rules. One that's edited by hand may have a label with no claims, which every wine passes, a bottling whose label is missing, or a last day after today.
- Exact shares get longer with each blend, and every change works them all out again. The times below are from Chromium, on a machine with 4 cores. With 40 barrels topped up monthly from one another, a change takes about a quarter of a second after three vintages, and a second and a half after ten.
- After a year of topping up 200 barrels monthly, a round's form opens in about 0.15 s, follows a key in 0.1 s and saves in 0.25 s. After three years, opening and saving take about half a second. Each such round takes about 70 kB, of the 5 MB or so that a browser keeps.
- With 200 barrels that are also racked three times a year, opening the book, a reload, saving an entry and opening a round's form each take about half a second after three years of 8 fields (19,110 entries). After four years of 20 fields, with barrels of two sizes (25,528 entries), each takes 1.5 to 2 s. More fields, years and sizes of barrel each make it slower.
- Vessels are retired one at a time. With 15,600 entries and 400 retired barrels, that takes about a quarter of a second.

## Stet's parts

It uses the starter's look, data_table, zoomable, undo, uploads, icons, dialog, toasts, menus, tooltips and combobox with MultiSelect. There's no part for charts, so the map and the bench's charts are SVG of its own. It leaves these:

- **tree_view,** since wine that's split and reunited isn't a tree.
- **data_table's selection, and MultiSelect,** for a round's ticks, since 200 rows or chips would be far longer than a grid of checkboxes. The round's figures are in a data_table.
- **data_table,** for the retired vessels, since they're a list of names with a date each, which flows into columns.
- **sortable,** since an entry's place in its day has to be chosen before it's saved, or it may be refused.
- **tabs and panes,** since each screen has an address of its own and nothing to resize.
- **A field tied to a number,** for liters, since it writes a Decimal's needless zeros, and doesn't say what's wrong as you type. They use LitersField, in site/src/forms.
- **shortcuts,** since there are too few commands for a palette.
