# Colleges Within Your Rank

This page is for a counselor who sees dozens of families a day after entrance results come out. She enters a student's ranks, and it sorts 289 programs into likely, borderline and distant from five years of closing ranks. A closing rank is the last rank that a seat admitted in a round. The page then replays the student's preference list against each year, and checks its order. **Every college and cutoff is made up.**

## Running it

The page has no server. It's written in Stet, whose pages are experimental, and has been tried only in Chromium. It needs Node 22.15 or later to build.

    stet run --watch    # serves it at http://127.0.0.1:8080
    stet test           # runs the tests, some of them in Chromium
    stet prove          # proves the claims
    stet release        # writes the site to site/dist

## One family's visit

The page first opens on an example student.

1. Press **New student**. The page warns "Home state not confirmed: Rajasthan." Type Arjun as the name, choose Gujarat as the home state, and press **EWS**. The warning goes, and "Lives near" becomes Ahmedabad.
2. Under "Main exam", type 24,000 as the common rank. The page warns "Not entered: Main EWS rank. Those seats aren't counted." Type 3,500 as the EWS rank. The tabs now count 159 in all, 91 likely, 18 borderline, 47 distant and 3 with no data.
3. The family would like Surat, so type "surat" in **Search**. That leaves six programs at Sarang Regional Institute. Mechanical and Civil are "Safe", with "Cleared 5 of 5 years". Electronics is "Borderline", with "Cleared 3 of 4 years, 1 missing". You can press a program's name to see its closing ranks, round by round.
4. Press **Add** on Mechanical, then Electronics, then Civil, and open **Preference list**. All five replays say "Choice 1", so Electronics would never have had its turn. The advice says "Check the order. Choice 2 is below a likely choice, but isn't likely itself."
5. Press **Fix the order**. Electronics goes to the top, and the page says "Moved 1 choice. The replayed seat changes in 2022, 2025 and 2026." Those years now say "Choice 1". 2023 says "Choice 2", and 2024, for which Electronics has no data, says "Choice 2 or higher".
6. Press **Print** for a paper copy, or **Copy as text** for this message:

```text
Preference list for Arjun (Gujarat, EWS)
Ranks: Main common 24,000; Main EWS 3,500

Check the backups. Choice 3 is flagged. It belongs there only if the student wants it less than those above it.
A seat in all five years. Past cutoffs are a guide, and not a promise.

1. Electronics at Sarang Regional Institute: Borderline. Cleared 3 of 4 years, 1 missing.
2. Mechanical at Sarang Regional Institute: Safe. Cleared 5 of 5 years.
3. Civil at Sarang Regional Institute: Safe. Cleared 5 of 5 years. Choice 2 was cleared in all five years, so this would never have been the final seat. It's still a good backup.

These colleges and cutoffs are made up. Past cutoffs are a guide, and not a promise.
```

## The rules

### Students

- A student is saved in the browser as you type, and **Students** finds them again. Nothing is sent anywhere, and a reload stays on its student.
- A new tab opens on a blank student, who isn't saved until something is entered. If no student is saved, it opens on the example. The example counts as saved once it's changed, and so does a file that can't be read.
- A saved file isn't loaded if it lists a program twice, has a keep on a program that isn't listed, or has a rank that's out of range. The page says so, and leaves the file as it is.
- A new student's home state is a guess, from the town in the last student's file. The page marks it and warns "Home state not confirmed" until another state is chosen or **Confirm** is pressed. Choosing a town doesn't confirm it. The example counts as confirmed, and so does a student who was saved before there was a Confirm.
- A new home state replaces a town in another state, even one that was chosen by hand.

### Ranks and seats

- A rank is compared only with cutoffs from the same ranking list, for a seat that the student qualifies for by category, disability, gender and home state. "The student's seats" are all of those for which a rank is entered.
- A regional institute has a home quota and an outside quota, and a student is in just one. A state college admits only from its own state.
- The form asks for just the ranks that the student can have, and entering one changes no other. It ignores commas, spaces, tabs and non-breaking spaces in a rank, and a field with only such spaces is blank.
- A blank rank means that the student isn't on that list. It isn't missing data, so its seats aren't compared, and count as no offer in a replay. If the student has a rank on another of their lists in that exam, the page marks the field and warns "Not entered".
- A rank that can't be read counts as blank, but is saved as typed until it's corrected or cleared. While the form has its field, the page warns that it "can't be read".
- A rank looks swapped if it's past the student's rank on a wider list of that exam, and equal ranks are fine. It's still used. The warning under its field names the first such list, out of common, category and PwD.
- No warning blocks anything or changes a result. All but the one about a swap head both screens.

### Years

- A year is **cleared** if any of the student's seats admitted their rank in any round. It's **missed** only if all of their seats have data. Otherwise it's **missing**, and is never a success or a failure.
- A year's figures are those of the seat that left the most room. A program's row shows no closing rank for a missing year.
- A missing year may have data for some seats, so a gap in one seat can make a program likely despite a miss in another. Unless the program is distant, the page then says "Missed in 2026 on the seats with data.", or "Close in" if one of those seats was within 5%.

### Outlooks

- **Likely** means cleared in every year that isn't missing, and one year is enough. **Borderline** means cleared in only some, or within 5% of a closing rank. **Distant** means never that close. An outlook from one or two years is marked "Thin record".
- A program whose years are all missing says **No data**. But a near miss, even in a missing year, makes a program at least borderline, since entering another rank could otherwise worsen its outlook.
- **Safe** is a likely program that was cleared in at least three years, with room to spare in each. That's a closing rank at least 20% past the student's, so 12,000 or more for a rank of 10,000. It says "Safe" in place of "Likely", on a stronger green. In all else it's a likely program, and "likely" here includes it.
- A program isn't safe if a missing year has data for any seat that the student qualifies for, even one whose rank isn't entered. This is cautious on purpose. Without it, the example's Civil at Kambhoji would be safe at a Main OBC-NCL rank of 7,600, where 2022 is missing, and only likely at 7,500, which just clears 2022. Calling it safe at both would overlook that narrow year.
- A better rank never gives a worse outlook, and nor does entering one that was blank. From worst to best, the outlooks are no seat, distant, no data, borderline, likely and safe.
- The outlook, with any "Missed in" or "Close in", is in the finder's row, the details, the choice's row, and the printed and copied list.

### Finding programs

- The filters let nothing past a limit on subject, fees or distance. Distances are in a straight line.
- A search takes punctuation as a space. Each typed word must be the start of a word in the program's subject, college, town or state.

### Replays

- A year's replay ends at the highest choice that was cleared. A choice is held from the round that first admitted the student to it, if no higher choice had by then.
- A replay never says "No seat", or names a seat for certain, where missing data leaves that open. Below a choice that has a gap in any of the student's seats, a round says "or higher", and a cell says "At least" or "Maybe held".
- A replay's rounds come from the seats with data, so a choice with a gap of its own might have opened sooner. Unless it opened in round 1, the replay says "By round 4", and its cell names no round.

### Flags and advice

- A choice is **flagged** if the choices above it would have kept it from being the final seat in every year. The flag names the first that was cleared in all five years, if one was. Below a likely choice whose missing years leave that open, the flag says that it can't be sure. A flagged choice may still have been held in an early round, and the replay shows that.
- A likely choice's flag ends "It's still a good backup.", unless the choice says "Missed in" or "Close in". A choice with no seat to compare says so, in place of any flag.
- A choice is **out of order** if it's borderline, distant or without data, and is below a likely one that its keep doesn't cover.
- **Keep here** says that the student wants a choice less than the likely ones now above it. It covers just those programs, and keeping it again replaces them. A keep is saved with the student, ends when its choice is removed, and changes no flag, outlook or replay.
- While only its keep stops a choice being out of order, it says "Kept here on purpose." Whether it's kept or out of order, it has a flag and an offer to move it above a likely choice.
- "Check the order" names the choices that are out of order. If there are none, "Check the backups" names those that show a flag, even one that can't be sure. If there are none of those either, "The order holds up". Three or more numbers in a row become a range.
- The advice on seats is "No seat in", "Not known for" or "A seat in all five years". If no choice is safe, the last of those is a warning, and ends "But no choice is safe. Add one to fall back on."

### Changing the list

- No program is listed twice, and moving or removing a choice leaves the others in order. **Add** always puts a program at the end.
- **Add all** and **Remove all** go by the finder's outlook tab and filters, on every page. New likely choices go at the end. The others go just above the first likely choice, or at the end if there's none.
- Add all's choices go distant, no data, borderline, and then likely. Within an outlook, those with no dot on the chart lead, and then the one with the least usual room. Ties go by name, whatever its capitals.
- To move a choice, drag it, or type over its number and press Enter. A number past the end means last. Anything but digits that make 1 or more moves nothing, and Escape or leaving the field puts the number back. On a touch screen a Move button stands in for Enter, which some phones' number pads lack.
- **Fix the order** moves each choice that's out of order to just above the first likely choice that its keep doesn't cover. Those that land together keep their order. It names the years whose replay now ends at another program.
- After a move, that choice is in view and has the focus. After Fix the order, the first that moved has it. After Remove, the next row has it, or else the one before.
- The years stay in view over the rows' cells, and a row that's moved or tabbed to stops short of them. In a narrow window each cell names its own year.
- **Undo** takes back each change to the list or its keeps, latest first, and says what it undid. Ctrl+Z or ⌘Z does the same, outside a dialog and the fields that are being typed in. It leaves ranks and filters alone. Its history ends on a reload, on opening another student, or when another tab changes this list or its keeps.

### What a family takes home

- The printed and copied list have every warning that the form or the preference list gives, and say which choices are kept. They name a swap under the ranks.
- The message has the advice on order and then on seats before its choices. It has no year-by-year replays.

## What is proved

The proofs hold for any student, any cutoffs and any list. They cover the answers, and not how the page shows them. A seat whose rank is blank isn't compared, so they don't rule out that it might have been won.

- **The right ranks and seats are compared,** and none of the student's seats is left out of a year's result or a program's details. The form asks for the right ranks, and the file holds each entry without changing another. Just the right ranks are found to be not entered or swapped.
- **Each year's result and figures follow the rules,** and never contradict each other. Just the right years are named by "Missed in" and "Close in". No tally counts a missing year, and a year with no data at all makes no difference to an outlook.
- **Each outlook follows the rules,** and a safe program would have cleared the same years at a rank that was a fifth worse. Being safe changes no flag or replay, nor which programs are likely or out of order.
- **A better rank never does harm.** Neither it nor entering a blank rank worsens an outlook, loses a replay's seat or moves that seat down the list.
- **The finder starts with every program once,** each with its own outlook, fee and years. No program gets past a filter's limit, and within the limits only a search filters one out.
- **Each replay follows the rules.** Whatever the missing data turned out to be, it wouldn't change a cleared or missed year, a "No seat", a certain final seat or a cell that names its round.
- **Just the right choices are flagged, out of order, kept or good backups,** and the advice on order names just the right ones. One that's kept or out of order has a flag and a way up. No replay ends at a choice whose flag rules that out. A list is found to have a safe choice exactly when it has one.
- **No change lists a program twice,** and moving or removing leaves the others in order. Add all and Remove all affect just the programs that the finder picked. Add all never reorders the old choices or puts any out of order. After Fix the order, the list has the same programs, none is out of order, and those that weren't keep their order.
- **A keep covers just the likely programs that were above its choice,** and changes no flag, outlook or replay. Adding and moving leave every keep alone, and removing a choice ends only its own.

A saved file comes from outside the proofs, so it's checked each time that it's read.

## What is only tested

- All that the page draws is only tested, including that a missing year is drawn as missing, and that the printed and copied list have the screen's warnings. A program's round-by-round table and chart make their own comparison with the rank.
- So is the code that gives the rules the open student, list, keeps and town, applies the filters, and picks the programs for Add all and Remove all.
- So are the choice of advice on seats, just where Add all and Fix the order put each choice, what Fix the order reports, and that being safe changes no count or order of rows.
- So are reading what's typed, the search, distances, "Thin record", the order of rows, seats and a warning's names, the focus, keeping the years in view, confirming a home state, saving, new tabs, Undo and the made-up data.

The page tests in site/src/views compare the page with answers that were worked out separately, and readme_visit.tests follows the visit above. agreement.tests and random_lists.tests compare ten students and random lists with plain models that call none of the rules. Other random tests check that two tabs lose no student (no_student_lost.tests), that every warning goes home (warnings.tests), and that a reload changes nothing (reopening.tests).

## Known limits

- Students live in one browser, with no backup. A deletion is final once its toast goes.
- Add all can change the replayed seats without saying so.
- A replay can say "No seat" when a whole exam's ranks are blank, and only the choice's own row says why.
- "Add one to fall back on." is said even if no program is safe.
- A kept choice that's out of order again may have a flag that names a different choice from the one in its way.
- The search doesn't know short forms such as "CSE".
- On paper, the years over the choices' cells appear only once. A screen reader gets a wide row's cells without their years, and the finder's bars vanish in high contrast.

## Finding your way in the code

The code is in site/src.

- rules/ has the proved rules, and its harms.stet says what must never happen. catalog/ makes up the colleges and cutoffs.
- listing.stet and review.stet prepare a program's row and a whole list. The proofs reach as far as `listing.all`, `Listing.new`, `Review.new` and `Review.order`, whose results the page draws. proofs/ has the review's spec functions, its lemmas and the proofs about whole reviews.
- cabinet.stet holds the saved students, and desk.stet the open one's results. list_changes.stet changes the list, list_history.stet is Undo, and inspector.stet holds the program whose details are open.
- wording/ has the message, and the names, warnings and advice that are shown in more than one place. Any other sentence is in the one file that says it.
- views/ draws the page. Its tests are named for a view or a feature, and share the steps in steps.tests.

The page uses Stet's look, data table, sortable list, tabs, dialogs, toasts, tooltips, MultiSelect, undo, shortcuts and icons. Its charts are drawn by hand, as Stet has no part for them here. The preference list isn't a data table, whose rows can't be dragged. The table's own filters aren't used, since ours also feed the counts and the chart, and are saved. It leaves out range_slider, since fees and distance have only an upper limit, the combobox for states and towns, since a select copes with so few, and panes, since the form needs no more room.
