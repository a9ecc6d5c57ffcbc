# Reviews

## 2027-01-09, at c3624e1

A second review of the same code, looking where the one below didn't. **No new bug was found.** No code has changed since, so that review's bug and questions stand.

### For the owner to decide

Each of these was seen. None is counted as a bug.

1. **A new tab opens on the last family's file, and typing over it can't be undone.** Save Asha with Main common 30,000 and a list. Open the page in a new tab, and type Bharat and 90,000 without pressing New student. Asha is gone from Students, Bharat has her list, and Undo is disabled. README.md says only what a first visit opens on.
2. **A new student starts in the last family's state, with nothing to say that it's a guess.** After a student from Bihar, press New student and enter Main common 60,000. The form has Bihar, and Computer Science at Gunkali, which admits only from Bihar, is "Safe". A blank rank gets a warning, but a home state that nobody chose doesn't.
3. **One stray key erases a saved rank, and the warning doesn't last.** Give an Open student Main common 30,000 and Advanced common 3,000, and type "." after the 3,000. The field warns, but after a reload it's blank and nothing does. Likely programs have gone from 129 to 75. README.md says that an unreadable rank counts as blank. A good rank that's pasted with a tab after it is unreadable too.
4. **Add all can change every replayed seat without saying so,** though Fix the order names such years. List only Mechanical at Marwa for the example, and it's the seat in all five years. After Add all it's choice 100, and the seat in none. The page says only "Added 235 choices." The ticket asked for that placing.
5. **In a wide window, a screen reader gets a choice's five cells without their years.** Chromium gives it just "Missed, Missed, Missed, Seat, R5, Seat, R1" for the example's choice 2. In a high-contrast theme, the finder's bars vanish, and only the "?" of a missing year is left.

### What was tried

All of it was on the built site, in Chromium.

- **What's only tested:** the details of 1,210 rows, for five students of different categories, on every seat's tab. A separate model worked each row's tally, "Thin record", tooltips, latest year and dot out again from the round tables, and its distance from the towns. All agreed, as did each round's mark and dot, and the count at every stop of both sliders.
- **Saving:** three tabs typing three students at once, quitting or killing the browser, and a student saved by the version before keeps. Nothing was lost. Closing a tab in the middle of a save asks first. While that question is left open, a new tab can show only its heading for about a minute. A tab that's forced shut at that instant can keep just a rank's first digits.
- **Students:** searching and sorting 40 of them, with Hindi and accented names, a double click or a held Enter on Delete, and five deletions in a row.
- **Other setups:** plain HTTP under a subfolder, a screen 320 wide, an input method, Ctrl+Z on a Hindi keyboard, and printing in dark mode, under a toast, from the finder and from the details. On a processor slowed four times, a key in a rank took a quarter of a second with 236 choices. Memory leveled off over 60 students in one sitting.
- **At random:** 16,000 clicks and keys at three widths, with a reload after every hundred. There was no panic, and each reload had the same form and counts.

## 2027-01-09, at 8641aaf

One bug, in what a family takes home. No wrong outlook, flag or replay was found, and no lost data or panic.

### Bug: the copied and the printed list leave out warnings that the screen gives

Each case starts from the untouched example.

| Input | The screen says | What the program handed out |
|-|-|-|
| Swap the Main ranks, to common 9,860 and OBC-NCL 31,240. Press **Copy as text**, or print. | "This is past the common rank. Are the two swapped?" | Neither has that warning. Choices 3 and 4, which are borderline with the true ranks, go home as "Safe". |
| Remove choices 3 to 7. Press **Copy as text**. | "No seat in 2022, 2023 and 2024. Add a likely program at the end, to fall back on." | The message has the two choices and their tallies, and no warning. |
| Remove choices 7 and 5. Press **Copy as text**. | "A seat in all five years. But no choice is safe. Add one to fall back on." | The message doesn't say that no choice is safe. |

**The right answer** has each of these warnings. README.md says "the printed and copied list have the screen's warnings", and a family who get just the message can't tell that the list would have won nothing in three years of five. The message also drops the "Thin record" mark, though it gives the tally.

The tickets asked for less than README.md says: blank ranks, uncounted misses, keeps and "Safe", which are all there. If the owner wants no more than that, it's README.md's sentence that's wrong.

### For the owner to decide

Each of these was seen. None is counted as a bug.

1. **A program that was missed more often than cleared can be "Likely" and "still a good backup".** Take a male Open student from Rajasthan with a disability, with Main common 60,000 and PwD 900. Chemical at Lalit is "Likely", with "Thin record" and "Missed in 2023, 2024 and 2026 on the seats with data." Below Mechanical at Nand, its flag ends "It's still a good backup." An earlier ticket accepted the outlook. Should the page recommend it too?
2. **A replay says "No seat" for certain when a rank is just blank.** Keep the example's choices 1 and 2, and clear both Advanced ranks. All five years say "No seat", though choice 2 was never compared. Only its own row says so, since "Not entered" skips an exam with no ranks.
3. **The advice can ask for a safe choice when there's none to add.** A male Open student from Rajasthan with Main common 2,50,000 has one likely program and no safe one. After Add all, it still says "Add one to fall back on."
4. **"Safe" is stricter than its ticket.** For the example with Main OBC-NCL 7,600, Civil at Kambhoji meets the ticket's rule and says "Likely". README.md's question about that is still open. As it says, the ticket's rule would let a better rank give a worse outlook.
5. **On paper, only the first page names the years.** Search "civil", Add all, and print on A4. From page 2, nothing says which year a cell is for.
6. **The years can cover the row that has the focus,** if it's clicked while half hidden. Scroll a flagged row until only its flag shows, and press Keep here. The ticket says that they shouldn't cover it, and README.md promises that only after a move or Tab.
7. **Deleting a student takes one press, and is final after ten seconds,** when its toast goes. Nothing asks first, and there's no other copy.

### What was tried

All of it was on the built site, in Chromium.

- **The proved rules,** against a separate model written from SPEC.md and README.md: 60 students, each with all 289 programs listed in a random order. Ranks were at and just past a closing rank and the 5% and 20% edges, blank, or 99,99,999. Every count, outlook, cell, flag and out-of-order mark agreed.
- **Saving:** two tabs on one student, a frozen tab, Back, a reload in the middle of a save, storage that's full or refused, damaged files, and deleting and restoring. With 2,000 saved students, the page loaded within a second or so.
- **Lists:** double presses, Undo in dialogs, in the middle of a move and across tabs, dragging and touch, and where the focus lands among 236 choices, at seven widths from 390 to 1,920.
- **Text:** odd ranks, searches and names, and the finder's sorting, pages and subject filter.
