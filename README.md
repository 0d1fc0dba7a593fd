# What Is in This Barrel

This page shows a winery's manager what each wine is made of. She records where her wine goes, and the page follows it back to the vineyard and on to the bottles. It tests what each label claims, and says how much of another wine could be added before a claim fails. It runs in the browser, with no server.

The page and this file use these words:

- The **book** is all that's saved: the vessels, the entries and the labels. A **vessel** is a tank, a barrel, a tinaja or a keg.
- An **entry** records one pressing, transfer, top-up, loss or bottling, with its date and liters.
- A **round** does one job on many vessels at once, such as topping up every barrel. The page works out its entries.
- A **lot** is one wine's stay in one vessel.
- A **stop** is a place on a wine's journey: a harvest, a lot or a bottling. Each has a screen of its own.
- A wine's **mixture** is its shares by grape, year and **field,** which is a vineyard block.
- A **label** is a set of **claims,** such as "at least 85% Carménère". Its **verdict** on a wine is Holds if every claim is true, and otherwise Fails.

## Running it

The page is written in Stet, whose pages are experimental, and it has been tried only in Chromium. You need Node 22.15 or later, and the tests also need Chromium and Python 3.10.

    stet run --watch                   # serves it at http://127.0.0.1:8080
    stet prove --thorough
    stet test --thorough --scripts
    stet release                       # writes the site to site/dist

**Record** and **Round** enter work, on any date. **Cellar** shows the vessels, now or on an earlier day, and **Map** draws the whole book. **Bench** tries a blend and can record it, and **Labels** sets the claims. **Book** lists the entries to correct or delete. The book is kept only in this browser, so download a copy there now and then.

## An example

The page opens on a sample, which is an imaginary estate in Colchagua. Its labels' percentages are examples, and not a statement of any law. If you've changed it, go to Book and choose "Start over" and "With the sample estate". These figures are as an English browser shows them.

1. **Record a blend.** In Cellar, press Record and choose Transfer. Set the date to December 1, 2026, From to Tank 2, Into to Tank 6 and Liters to 20, and save. Tank 6 now holds 428 L.
2. **Bottle some of it.** Press Record and choose Bottling. Set the date to December 2, 2026, From to Tank 6, the name to Reserva Chica, Label to Estate Carménère and Bottles to 200, and save. Tank 6 now holds 278 L.
3. **Follow it back to its fields.** Pick Reserva Chica, below the vessels. It's 70.65% El Espino, 22.41% Los Boldos, 6.44% Cerro Alto and 0.49% La Ladera, and its map shows how each got there. Open "List the flows" to find "33.6 L from Los Boldos Carménère 2025 to Tank 1".
4. **Read its verdict.** Under "Label claims", Estate Carménère shows Holds. Its claim for 2025 is the closest, with "90.17% of the wine, and needs 85%".
5. **Ask the bench.** Go back to Cellar, pick Tank 6, and press "What can be added?" For Tank 2, it answers "Up to 16.922 L", and "A milliliter more, and the blend falls short on 2025." Type 17 in "Liters to try", and that claim fails with 84.97%.

## The rules, and what's proved

**A rule in bold must always hold.** Each subject says which of its rules are proved for every input, and which are only tested. The files that it names are in site/src/rules, site/src/forms and site/src/bench.

### The rules that SPEC.md gives

All four are proved, in book.stet, levels.stet, cellar.stet and label.stet.

- **No entry takes more than its vessel held at that time.** That's true of every book, even after an entry is backdated, corrected or deleted, or a file is opened.
- **Every liter is accounted for.** At the end of any day, what was pressed equals what's in vessels, bottled and lost, and each of those is what the entries add up to.
- **Drawing wine off never changes the proportions left behind.** What's drawn has those proportions too, even if it's evaporation or lees.
- **Label claims are judged on unrounded shares.**

### Entries

These are proved, in book.stet, entry_draft.stet and timing.stet:

- **No entry pours in more than there was room for,** moves wine into the vessel that it came from, or tops up an empty one. So record evaporation as a loss before a single top-up.
- **The book refuses an entry, a round or a deletion only if it would break a rule,** and a refused change leaves the book as it was.
- A saved entry is in the book once, at its place in its day, and a deleted one is gone. The others keep their order. A file's entries are sorted by date, and each day's keep their order.
- **No change gives two entries, vessels or labels the same id,** which would keep the saved book from opening.
- A bottling that the form makes has the label that was chosen, and that label is in the book.
- The date of an entry or a round needs confirming exactly when it's after today, and is new or has been changed.

These are only tested:

- The form asks about such a date, by the browser's calendar, unless it would refuse the save anyway. If you decline, nothing is saved and the form keeps what you typed. Opening a book doesn't ask.
- The form sets an entry's place in its day. Until you choose one, an entry keeps its place in its own day, and goes last in any other. "Now" means after the book's last entry, even if that's in the future.
- A bottling fills whole bottles.
- "As much as possible" goes by the levels at that time, so a backdated amount may still be refused because a later entry needs it.
- A blank harvest year is the year of the pressing's date. A saved one that's the year of its date follows a corrected date, and the form shows that before you save. One that differed stays, and so does one that you type during the correction.

### Mixtures and maps

These are proved, in cellar.stet, blend.stet, history.stet, mixture.stet and share.stet. They compare the page with reckoning.stet, which takes a weighted average at each pour, as you would on paper.

- **Pouring two wines together keeps exactly the liters of each grape, year and field.**
- **The wine that's looked up for a vessel on any day has exactly the liters and the mixture that the entries give it.** So do the wines that Bench and Labels offer now, and none is left out.
- **Each bottling has its entry's date and liters, and exactly the mixture that its vessel then held.** There are no bottles without an entry.
- A mixture lists each name once, with its exact share, largest first, and those shares add up to 100%.
- A share that's rounded for showing is on the same side of every minimum as the exact one. It's rounded down to a hundredth of a percent, so a list may add up to a little under 100%.

These are only tested:

- A vessel begins a new lot when it's filled from empty, or when more is poured in after some has moved on. So **wine is never traced to fruit that arrived after it left.**
- The liters on a map and under "Where it is now" are floats, shown to a tenth. Nothing is judged by them.
- A map of more than 150 flows starts with its top-ups switched off, but mixtures always count them.

### Labels and the bench

These are proved, in origin.stet, label.stet, judgment.stet, trial.stet and allowance.stet:

- A claim counts just the fruit whose grape, year or field is one of its names, letter for letter, and several names count together. Each claim is judged by itself, so "85% Carménère" and "85% from 2025" needn't be the same 85%.
- **A bottling that holds before a change and fails after it is picked for a warning,** with its name and its label's. The only other one that's picked is a failing bottling that you've just saved.
- **An amount is within the bench's limits just when the blend would pass,** for a label or for one claim. That's to the milliliter, up to 100 million liters.
- The bench's first suggestion, which may be 0, is never more than can be poured. It keeps the label if any amount that can be poured would.

These are only tested:

- Changing a label judges its earlier bottlings afresh.
- The warning shows at once when you record, correct or delete work, or change a label. The change is still saved, and Undo takes it back. Undo, Redo and replacing the book give no warning.
- The bench's limit is the label's alone, and beside it is how much wine and room there is. If a claim fails already, the bench says how much would mend it.
- **A verdict on the bench is for the amount that its field shows,** and 0 shows the wine as it is. With no amount, the bench shows only the limits and what to write, and nothing can be recorded.

### Rounds

You choose a job and a main vessel, and tick any others. A round has one date, place in its day and note, and its liters are worked out from the levels just before it.

| Job | You give | Each ticked vessel |
|-|-|-|
| Fill, from the main vessel | nothing more | gets a transfer of all it has room for. If the wine runs out, one is part filled and the rest get none. |
| Top up, from the main vessel | the total liters used | ends full. The total first covers the room that the book shows, and less is refused. The rest is evaporation, which is shared by capacity, and recorded as a loss before each top-up. |
| Empty, into the main vessel | the total lees, where blank means 0 | loses its share of the lees, by the liters that it holds, and all the rest is transferred. To rack, Empty and then Fill. |

These are proved, in book.stet, whole_rounds.stet, workings.stet, round_draft.stet, sheet.stet and lost_labels.stet:

- **A round is in the book whole or not at all.** Its entries come one straight after another, with one job, date and note, so no entry can go inside it.
- **Saving or deleting a round changes no other entry, and saving or deleting a single entry changes no round's liters.**
- **A round's top-ups add up to exactly your total, and an emptying's losses to exactly your lees.** Each share is rounded down to the milliliter, and the spare milliliters go one each to the first vessels.
- **A round is saved with just the figures that its form worked out:** the liters that each vessel moves, loses and then holds.
- The form's warning picks a label exactly when a vessel that's poured into passes it before the round and fails it after. That it starts from the right wines, and doesn't stop the save, is only tested.

The table above is only tested, and so are these:

- Vessels are worked in the order that Cellar shows them, and Top up and Empty skip empty ones. There are no entries of 0 L. A vessel that gets no entry isn't in the round, so it isn't ticked when you correct that round or start from it.
- You can start from an earlier round's ticks, or tick all that match a search for part of a name, so "Barrel 1" also matches Barrel 10. Ticks that a search hides stay ticked, and the form counts them.
- A round is refused if it moves no wine between vessels, or if any entry, in it or later, would be impossible. The form says so at once, except that a clash with a later entry shows when you save.
- Correcting only a round's note keeps its liters. Any other correction works it out afresh.
- A round is corrected, deleted, undone and redone as a whole. In Book it's one row, with one number and the liters that it moved. The row opens to list its entries, and a search for any of its vessels finds it.
- Mixtures, maps and the balance treat its entries as if you'd typed each one, but the page asks about its date and warns of bottlings only once.

### Vessels, and retiring them

To retire a vessel, edit it and give it a last day. Clearing that date brings it back, in its old place.

These are proved, in book.stet, retirement.stet, round_draft.stet and judgment.stet:

- Changing or removing a vessel or a label changes no entry, and nor does adding several vessels, which adds them all. A new size is refused only if the vessel has held more, and a removal just when an entry names that vessel or label.
- **No entry names a vessel after its last day, and a retired vessel ends empty.** The book refuses a last day for no other reason. To make a change that would leave wine in one, clear its last day first.
- **Retiring a vessel, or bringing it back, changes no bottling's mixture or verdict.**
- Cellar's list has a retired vessel up to and including its last day, and not later, or now. None that it leaves out holds wine. A round counts every tick, except on its main vessel or on one that's retired by its date.
- A round's form picks out just the retired vessels that it would leave wine in and that no later entry names, with their last days and liters. That it starts from the right levels and later entries is only tested.

These are only tested:

- The form names those vessels at once, and Save is refused with the first. It says to leave the vessel out or clear its last day. If the vessel has wine already, it says to empty it, since leaving it out wouldn't help.
- A last day can't be after today, by the browser's calendar. If it's before the vessel's latest entry, the refusal gives that entry's date.
- A form doesn't offer a retired vessel if its date is after that last day, or blank. "Tick all", a search and an earlier round's ticks then leave it out too.
- If you choose one and then move the date past its last day, its field goes blank, and saving is refused with the reason. If you ticked it, the form names it as left out.
- On any day, Cellar lists all the retired vessels with their last days, and you can edit each there. The list starts closed, and is absent if there are none.
- "Add a vessel" takes a count, from 1 to 200, of one kind and size. Above 1, the name must end in a number, which counts up and keeps any leading zeros, as in B-09, B-10. If any name is taken, none is added.
- No two vessels can be given the same name, even if one is retired.

### Names

One rule is proved, in names.stet. **Respelling a grape or a field throughout the book changes no share and no verdict,** unless the book has the new spelling already.

These are only tested:

- **Names that differ only in accents, capitals, extra spaces or invisible characters are one name.** Correcting those in one pressing respells the name everywhere. Any other correction changes just that pressing, and can change a verdict.
- If a label, a saved book or a file spells a grape or a field in several ways, they all take the spelling that was first pressed, or else first claimed.
- **ñ is its own letter,** in grapes, fields and vessels, even when it's written as an n and a combining tilde. So La Peña and La Pena are two fields, in a book of any age. A search for "Dona" still offers Doña Elvira.
- **A label claims only names that you typed or chose.** Enter, Tab, Save, a comma and a semicolon each take a name as it's typed, whether or not the book has it yet. To take a name that's offered, click it, or reach it with the arrow keys and press Enter.
- So a pressing refuses a new grape or field that has a comma or a semicolon. If the book has such a name already, it can still be pressed, and you claim it by choosing it from the label's list.

### Writing liters

These are only tested:

- Write liters plainly, as in 225, 266.5 or 1500. A field takes up to 100 million liters, exact to the milliliter. A point marks decimals in any browser, and so does a comma if the browser's language uses one.
- **A typed figure that could be two numbers is refused,** with both ways to write it. Such a figure has one to three digits that don't begin with 0, then one mark, then exactly three digits. So 0.375 and 1500.125 are taken.
- With a comma, as in 1,500, it's refused in every browser. With a point, as in 56.054, it's refused where a point marks thousands, as it does in Chile. There, write 56054 or 56.0540.
- The page fills in a field in that plain way, and **a figure that you leave alone is saved exactly.** Once you edit it, it counts as typed, even if you put it back.
- **Where a comma marks decimals, the page writes liters everywhere as a field would take them.** They have no thousands mark, a point for decimals, and a fourth decimal of 0 only where three could be two numbers. Counts of bottles have no thousands mark either. So Chile sees 2050 L and 46.0540 L, and most English browsers 2,050 L and 46.054 L. A South African one gets plain liters, since it's the decimal mark that decides.

### Saving, Undo and two tabs

These are only tested:

- If the browser can't save a change, the page says so, and has the browser ask before it's closed. That tab then keeps to its own copy if another tab saves, so download it there.
- A book that an earlier version saved still opens. **One that can't be read is kept,** and Book offers it as a download from then on.
- Undo goes back 100 changes, and forgets them at a reload or when another tab saves. Each Save is one change, even if it adds many vessels.
- **One tab doesn't undo another's work,** except that one change may be lost if both save within a few milliseconds. So a form can't be saved if another tab has changed or deleted its entry, round, vessel or label. A round's figures follow another tab's entries, and it isn't saved if they changed after you pressed Save.
- An entry's or a round's refusal goes as soon as you change its form. A vessel's or a label's stays while you type.

### Where the proofs stop

- They're about what the page works out. What a screen draws is only tested, and so is that it asks for the right wine and day.
- They start from the entry or the vessel that a form hands to the book. That it's the one you typed is only tested, apart from a bottling's label and a round's liters.
- They say that an answer is right if it comes, and not that it comes soon, or at all.
- They leave out the step that gives each name one spelling, whenever a book is opened or changed. So "changes no entry" and the like don't cover that.
- The JSON of a file, the flows between stops, finding a stop by its address, the vessel's size that the bench is given, and that no wine or bottling is listed twice are only tested.
- Three things are checked on every call, and aren't proved. A library's greatest common divisor has to divide exactly. The random ids of a new round's entries, and of vessels that are added together, can't be in use already. A total that's too large panics, and doesn't wrap around.

The tests compare every stop and every day of random books with a plain model, and each job of a round with a model that pours a milliliter at a time. Others work the page with random names, liters, corrections and tabs, in English, Chilean Spanish and French. The scripts in test/ open books of up to 25,528 entries in the built page, time them and read them back.

## Limits

- Only the browser's language says how liters are read, and the page has no setting for it. A browser that's set to Latin American Spanish (es-419), and not Chilean, reads 1.500 as 1.5 L without asking.
- A label can't correct its own spelling. If it claims "malbec" before any is pressed, changing that to "Malbec" saves "malbec" again, and so does the first pressing of "Malbec". Correct that pressing afterward.
- There's no entry for a sale. To retire a barrel that was sold full, record its wine as a loss, which counts as Lost.
- Last days are set and cleared one vessel at a time, even to correct a round of 200.
- Cellar's slider ends at now, though that bears the date of the latest entry. So it can't show a vessel whose last day is that date.
- Book's search matches each word separately, so "Barrel 2" lists every entry of the sample that names any barrel. With quotes, it finds none.
- A half-filled form isn't kept, even a round with all its ticks. Escape and a reload drop it without asking, and so does Back for a label or a vessel.
- After "Start over" or "Open a copy", only Undo has the old book. The question says that lasts until you leave the page, but another tab's save ends it too.
- An opened file is checked for its liters, ids, rounds and last days, and isn't held to the forms' other rules. One that's edited by hand may have a label with no claims, which every wine passes, a bottling whose label is missing, or a last day after today.
- A browser keeps about 5 MB, and the page can't put old vintages aside. A top-up of 200 barrels takes about 70 kB, and a year of topping up and racking them about 1 MB.
- Colors repeat after twelve names.

### Large books

Exact shares get longer with each blend, and every change works them all out again. More fields, years and sizes of barrel each make that slower. These times are from Chromium, on a machine with 4 cores.

| The book | A change takes about |
|-|-|
| 40 barrels topped up monthly from one another, for three vintages or ten | 0.25 s or 1.5 s |
| 200 barrels topped up monthly, for one year or three | 0.25 s or 0.5 s |
| 200 barrels also racked three times a year, with three years of 8 fields (19,110 entries) | 0.5 s |
| The same with four years, 20 fields and two sizes of barrel (25,528 entries) | 1.5 to 2 s |
| 400 retired barrels (15,601 entries) | 0.25 s |

Opening the book or a round's form takes about as long or less, and a map of 200 barrels has taken up to 7 s.

If a book is too slow to open, close any frozen tab, and go straight to /download, as in http://127.0.0.1:8080/download. That screen works out no mixtures, and can download the book, open a copy or start over. As for a reload of any screen, the host has to answer that address with index.html.

## Stet's parts

The page uses the starter's look, data_table, zoomable, undo, uploads, icons, dialog, toasts, menus, tooltips and combobox with MultiSelect. There's no part for charts, so the map and the bench's charts are SVG of its own. It leaves these:

- tree_view doesn't fit, since wine that's split and reunited isn't a tree.
- data_table's selection and MultiSelect would make 200 ticks far longer than a grid of checkboxes does.
- data_table isn't used for the retired vessels, whose names and dates flow into columns.
- sortable doesn't fit, since an entry's place in its day has to be chosen before it's saved, or it may be refused.
- tabs and panes aren't needed, since each screen has its own address and nothing to resize.
- A field that's tied to a number would write needless zeros, and not say what's wrong as you type, so liters use LitersField.
- shortcuts isn't needed, since there are too few commands for a palette.
