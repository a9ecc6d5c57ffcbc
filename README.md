# Colleges Within Your Rank

A college finder for a counselor who sees dozens of families a day. It sorts 289 programs into likely, borderline and distant from five years of closing ranks, and checks the order of a student's preference list. **Every college and cutoff is made up.**

1. Press **New student**, and enter their home state, categories and ranks. A first visit opens on an example.
2. Under **Find programs**, filter by subject, fees and distance. Press a program's name for its closing ranks, round by round, and **Add** to list it.
3. Under **Preference list**, drag the choices into order. The page replays the list against each year, and flags a choice that those above it would have blocked. Print it, or copy it as a message.

Students are saved in the browser as you type, and **Students** finds them again. Nothing is sent anywhere.

It's written in Stet, whose pages are experimental, and has been tried only in Chromium. It needs Node 22.15 or later to build.

    stet run --watch    # serves it at http://127.0.0.1:8080
    stet test           # runs the tests, some of them in Chromium
    stet prove          # proves the claims
    stet release        # writes the site to site/dist

## Where the brief left a choice

- A year is **cleared** if any of the student's seats admitted their rank in any round. It's **missed** only if all of those seats have data. Otherwise it's **missing**.
- **Likely** is cleared in every year with data. **Borderline** is cleared in only some, or within 5% of a closing rank. **Distant** is never that close. An outlook from one or two years is marked as a thin record, and a program with none has no outlook.
- A blank or unreadable rank means that the student isn't on that list, so its seats aren't compared, and count as no offer in a replay.
- "Would always have been offered first" means cleared in all five years, in any round. If the higher choice has missing years, the flag says that it can't be sure. A flagged choice may still have been held in an early round, and the replay shows that.
- A regional institute has a home quota and an outside quota, and a student is in just one. A state college admits only from its own state. Distances are in a straight line.

## The rules, and what's proved

The proofs are in site/src/rules/, and hold for any student and any cutoffs.

- **A rank is compared only with cutoffs from the same list, for a seat that the student qualifies for.** A year is cleared exactly when such a seat admitted that rank. Qualifying goes by category, disability, gender and home state, and no seat that's open to the student is left out.
- **A better rank never gives a worse outlook.** Nor does entering another rank.
- **A year without data is never a success or a failure.** Adding one to a record changes neither its outlook nor its count of years cleared and known. A replay never says "no seat", or names a seat for certain, where missing data leaves that open. A year in which one seat has no data and another was just missed counts as missing too, but that near miss can still make a program borderline.
- **A replay gives the highest choice that was cleared.**
- **A choice is flagged whenever a higher one was cleared in all five years.** One that's flagged for certain is never the final seat in any year's replay.
- **No program is listed twice,** and moving or removing one leaves the others in order.

## What's only tested

All that the page draws is only tested, including that it passes the right student and program to those rules, and shows a missing year as missing. So are the round in which a seat was offered, which seat's figures are shown, the "Check the order" advice, the filters, distances, reading a typed rank, saving and the made-up data. The page tests read back counts, rows, charts and replays, and compare them with answers that were worked out separately.

## The code

In site/src/, rules/ has the proved rules, catalog/ makes up the colleges and cutoffs, and views/ draws. cabinet.stet and desk.stet hold the state. The other files are plain functions that prepare what's drawn.

The page uses Stet's look, data table, sortable list, tabs, dialogs, toasts, tooltips, MultiSelect and icons. It leaves out these parts:

- **The sortable list stands in for a data table** on the preference list, since a table's rows can't be dragged.
- **The data table's own filters,** since the same filters also feed the counts and the chart, and are saved with the student.
- **range_slider,** since fees and distance have only an upper limit.
- **The combobox, for states and towns,** since a plain select copes with lists of this size.
- **undo,** since only removing loses anything, and a toast undoes that.
- **panes,** since the form has no use for more room.

The charts are drawn by hand, as Stet has no part for them here.
