# Colleges Within Your Rank

A college finder for a counselor who sees dozens of families a day. It sorts 289 programs into likely, borderline and distant from five years of closing ranks, marks the likely ones that are safe, and checks the order of a student's preference list. **Every college and cutoff is made up.**

1. Press **New student**, and enter their home state, categories and ranks.
2. Under **Find programs**, filter by subject, fees and distance. Press a program's name for its closing ranks, round by round, and **Add** to list it, or **Add all**.
3. Under **Preference list**, drag the choices into order, type over their numbers, or press **Fix the order**. The page replays the list against each year, and flags a choice that those above it would have blocked. Print it, or copy it as a message.

Students are saved in the browser as you type, and **Students** finds them again. Nothing is sent anywhere. A new tab opens on a blank student, who isn't saved until something is entered, or on an example if no student is saved. The example counts as saved once it's changed, and so does a file that can't be read. A reload stays on its student.

It's written in Stet, whose pages are experimental, and has been tried only in Chromium. It needs Node 22.15 or later to build.

    stet run --watch    # serves it at http://127.0.0.1:8080
    stet test           # runs the tests, some of them in Chromium
    stet prove          # proves the claims
    stet release        # writes the site to site/dist

## Safe programs

- **Safe** is one step better than likely. It's a likely program that was cleared in at least three years, with room to spare in each of them. That's a closing rank at least 20% past the student's, so 12,000 or more for a rank of 10,000, on the seat that left the most room that year.
- **A missing year stops a program being safe only if some seat that the student qualifies for has figures for it.** So one that says "Missed in 2026 on the seats with data." is at best likely. That goes too for a seat whose rank isn't entered. A year with no such figures makes no difference.
- It says "Safe" in place of "Likely", on a stronger green, in the finder's row, the details, the choice's row, and the printed and copied list. In all else it's a likely program, and that's what "likely" means below.
- If a list has a seat in all five years but no choice is safe, that advice is a warning, and ends "But no choice is safe. Add one to fall back on."

The second rule is cautious on purpose. Without it, a better rank could give a worse outlook, which SPEC.md forbids. For the example student, Civil at Kambhoji would be safe at a Main OBC-NCL rank of 7,600, where 2022 is missing, and only likely at 7,500, which just clears 2022. Calling it safe at both would overlook that narrow year.

## Where the brief left a choice

- A year is **cleared** if any of the student's seats admitted their rank in any round. It's **missed** only if all of those seats have data. Otherwise it's **missing**.
- So **a gap in one seat can make a program likely despite a miss in another.** Unless the program is distant, the page says "Missed in 2026 on the seats with data." of each missing year in which some of the student's seats have data, or "Close in" if one was within 5%. That's in the finder's row, the details, the choice's row, and the printed and copied list.
- **Likely** is cleared in every year that isn't missing. **Borderline** is cleared in only some, or within 5% of a closing rank. **Distant** is never that close. One year is enough for an outlook, even "likely". An outlook from one or two years is marked "Thin record".
- A near miss in a missing year can make a program borderline, or else entering another rank could worsen an outlook. Apart from that, a program whose years are all missing has no outlook.
- A blank or unreadable rank means that the student isn't on that list, so its seats aren't compared, and count as no offer in a replay. If its exam has another of the student's ranks, its field is marked, and "Not entered" names it on both screens and in the printed and copied list. That blocks nothing.
- **An unreadable rank is saved as typed,** until it's corrected or cleared. While the form has its field, both screens and the printed and copied list say that it "can't be read". Commas, spaces, tabs and non-breaking spaces in a rank are ignored, and a field with only spaces of those kinds is blank.
- A rank that looks swapped gets a warning, and is still used. The printed and copied list name it under the ranks.
- "Would always have been offered first" means cleared in all five years, in any round. If the higher choice has missing years, the flag says that it can't be sure. A flagged choice may still have been held in an early round, and the replay shows that.
- A replay's rounds come from the seats that have data. A choice with a gap of its own might have opened sooner, so unless it opened in round 1 the replay says "By round 4", and its cell names no round. Below a choice that has a gap for any of the student's seats, a round says "or higher", and a cell says "At least" or "Maybe held".
- A likely choice's flag ends "It's still a good backup.", unless the choice says "Missed in" or "Close in".
- A choice with no seat to compare says so, in place of any flag.
- "Check the order" names the choices that are out of order. If there are none, "Check the backups" names those that show a flag, even one that can't be sure. Under both, three or more numbers in a row become a range.
- **The printed and copied list have every warning** that the form or the preference list gives. The message has the advice on order and then on seats before its choices, and no year-by-year replays.
- A regional institute has a home quota and an outside quota, and a student is in just one. A state college admits only from its own state. Distances are in a straight line.
- A search takes punctuation as a space. Each typed word must be the start of a word in the program's subject, college, town or state.
- **A new student's home state is a guess:** that of the town in the last student's file. Until another state is chosen or **Confirm** is pressed, its field is marked, and both screens and the printed and copied list say "Home state not confirmed: Bihar." That blocks nothing and changes no result. Choosing a town doesn't confirm it. The example counts as confirmed, and so does a student who was saved before there was a Confirm.
- A new home state replaces a town in another state, even one that was chosen by hand.

## Building a long list

- **Add all** and **Remove all** go by the finder's outlook tab and filters, on every page. New likely choices go at the end. The others go just above the first likely choice, or at the end if there's none. A single Add always goes at the end.
- New choices go distant, no data, borderline, then likely. Within an outlook, those with no dot on the chart lead, and then the one with the least usual room. Ties go by name, whatever its capitals.
- **Type over a choice's number** and press Enter to move it there. A number past the end means last. Anything but digits that make 1 or more moves nothing, and Escape or leaving the field puts the number back. On a touch screen a Move button stands in for Enter, which some phones' number pads lack.
- After a move, that choice is in view and has the focus. After Remove, the next row has the focus, or else the one before.
- The years stay in view over the rows' cells, and a row that's moved or tabbed to stops short of them. In a narrow window each cell names its own year.
- **Keep here** says that the student wants a choice less than the likely ones now above it. It covers just those programs, so under any other likely choice it's out of order again. Keeping it again replaces what's covered. A keep is saved with the student, and ends when its choice is removed.
- While only its keep stops a choice being out of order, it says "Kept here on purpose.", on paper and in the copied list too. Its flag stays.
- **Fix the order** moves each choice that's out of order to just above the first likely choice that its keep doesn't cover. Those that land together keep their order, and the first that moved gets the focus. It names the years whose replay now ends at another program.
- **Undo** takes back each change to the list or its keeps, latest first, and says what it undid. Ctrl+Z or ⌘Z does the same, outside a dialog and the fields that are being typed in. It leaves ranks and filters alone. Its history ends on a reload, on opening another student, or when another tab changes this list or its keeps.

## The rules, and what's proved

These rules are proved for any student, any cutoffs and any list. Two limits apply to them all:

- **The proofs cover the answers, and not how the page shows them.** "What's only tested", below, has the rest.
- **A seat is compared only once its rank is entered.** A blank rank isn't treated as missing data. So a year can be "missed", and a replay can say "No seat", although a seat with a blank rank might have been won.

### Ranks and seats

- **A rank is compared only with cutoffs from the same list, for a seat that the student qualifies for** by category, disability, gender and home state. A year is cleared exactly when such a seat admitted that rank. No such seat is left out of a year's result or a program's details.
- **The form asks for just the ranks that the student can have,** and setting one changes no other. The student's file holds each entry, and one that can't be read leaves no rank to compare.
- **A rank is called "Not entered" exactly when** it's blank, the student could be on its list, and they have a rank on another of their lists in that exam.
- **A rank looks swapped exactly when it's past the student's rank on a wider list of that exam.** The warning names the first such list, out of common, category and PwD. Equal ranks are fine.

### Outlooks

- **A better rank never gives a worse outlook.** From worst to best, those are no seat, distant, no data, borderline, likely and safe. Nor does a better rank lose a replay's final seat, or move that down the list. The same goes for entering a rank that was blank.
- **A program is safe exactly when it meets the first two rules under "Safe programs".** So it has three years or more to go on, with no missed year on record, and a rank that was a fifth worse would have cleared the same years. A list is found to have a safe choice exactly when it has one.
- **Being safe changes no flag or replay,** nor which programs are likely or out of order. That it changes no count, or the order of the rows, is only tested.
- **A year without data is never a success or a failure,** and a program's row shows no closing rank for it. A year with no figures at all makes no difference to an outlook or a tally. One with figures for just some seats, and none cleared, isn't counted either. It does stop a program being safe, and a near miss in it can make one borderline.
- **No miss on record is hidden, unless the program is distant.** If the student cleared none of a year's seats with data, that year is either counted as a failure, or named as "Missed in" or "Close in". It's close exactly when a seat was within 5%. No other year is named.
- **A year's figures are those of the seat that left the most room.** Every cleared or missed year has them, and they never contradict its result.
- **Each row has its own program's outlook, fee and yearly results.** Before the finder hides any, it has every program once.
- **The filters let nothing past a limit on subject, fees or distance.** Within those limits, only a search filters a program out. Working out the distances is only tested.

### Replays and flags

- **A replay gives the highest choice that was cleared.** It shows a choice as held from a round exactly when the cutoffs on record first admitted the student to it then, and to no higher choice by then.
- **A replay never says "No seat", or names a seat for certain, where missing data leaves that open.** Whatever the missing figures turned out to be, a year that was called cleared or missed would stay so. So would a "No seat", a certain final seat, and a cell that names its round.
- **A choice is flagged whenever a higher one was cleared in all five years,** unless it has no seat to compare. The flag names the first such choice. Only the choices above can cause a flag. If a flag says that a choice would never have been the final seat, no year's replay ends there.
- **A program counts as a good backup exactly when** it's likely, and admitted the student in every year that has figures for one of their seats.
- **A choice is out of order exactly when it's borderline, distant or without data, and is below a likely one that its keep doesn't cover.** It's called kept exactly when only its keep stops that. Either way it has a flag, and an offer to move it above a likely choice.
- **"The order holds up" is said exactly when no choice shows a flag or is out of order.** Otherwise the advice names just the choices that are out of order, or if there are none, just those that show a flag.

### Changing the list

- **No program is listed twice.** Moving or removing choices leaves the others in order, and Remove all takes off just the programs that the finder picked for it.
- **After Fix the order, no choice is out of order, and the list has the same programs.** The choices that weren't out of order, including all the likely ones, keep their order. Just where each moved one lands is only tested.
- **Add all never reorders the old choices, or puts any choice out of order.** It adds just the programs that the finder picked for it. Just where each one lands is only tested.
- **A keep never changes a flag, an outlook or a replay.** It covers just the likely programs that were above its choice when it was made. Adding and moving leave every keep as it is, and removing a choice ends its keep and no other.

## What's checked at run time

A saved student is checked as it's read. One with a program listed twice, a keep on a program that isn't listed, or a rank that's out of range, isn't loaded. The page says so, and leaves that file as it is.

## What's only tested

- **All that the page draws:** the words, colors and charts for those results, so also that a missing year is drawn as missing, and that the printed and copied list have the screen's warnings. A program's round-by-round table and chart make their own comparison with the rank.
- **Which advice is given about seats:** "No seat in", "Not known for" or "A seat in all five years", with or without "But no choice is safe." The replays and safe choices that it goes by are proved.
- **That the page gives the rules the open student,** with their list, keeps and town, and applies their filters. That's in desk.stet. The finder picks the programs for Add all and Remove all.
- Reading a typed rank or number, where the focus goes, that the years stay in view, what Fix the order reports, the order in which a warning names its ranks, years or choices, the search, distances, the order of the finder's rows and of a program's seats, the "Thin record" mark, whether a home state is confirmed, saving, what a new tab opens on, Undo and the made-up data.

The page tests read back counts, rows, charts and replays, and compare them with answers that were worked out separately. One enters ten students, of every category with and without a disability, and compares the page with a plain model that calls none of the rules (views/model.tests). Between them they reach every verdict and flag, and every kind of cell but "No seat" and those that a choice's own gap leaves without a round, which have tests of their own. Another has two tabs enter, delete and restore students at random, types into new tabs, and checks that none is lost (views/no_student_lost.tests). A third builds lists at random with every kind of change, new ranks and Undo, and compares each step with a plain model (views/random_lists.tests). A fourth changes a student and their list at random, and looks for each warning that's drawn on paper and in the message (views/warnings.tests). A fifth fills in the form at random, and expects the same page after a reload, or on opening the student again (views/reopening.tests).

## The code

In site/src/, rules/ has the proved rules, catalog/ makes up the colleges and cutoffs, and views/ draws. cabinet.stet and desk.stet hold the state. The other files are plain functions that prepare what's drawn, and the claims in listing.stet and review.stet tie that to the rules. The proofs reach as far as `listing.all`, `Listing.new`, `Review.new` and `Review.order`, whose results the page draws. rules/harms.stet says what must never happen, and the proofs/ folders have lemmas.

The page uses Stet's look, data table, sortable list, tabs, dialogs, toasts, tooltips, MultiSelect, undo, shortcuts and icons. It leaves out these parts:

- **The sortable list stands in for a data table** on the preference list, since a table's rows can't be dragged.
- **The data table's own filters,** since the same filters also feed the counts and the chart, and are saved with the student.
- **range_slider,** since fees and distance have only an upper limit.
- **The combobox, for states and towns,** since a plain select copes with lists of this size.
- **panes,** since the form has no use for more room.

The charts are drawn by hand, as Stet has no part for them here.
