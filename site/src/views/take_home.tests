import test_tabs { css, open_tab }
import ./steps {
  add_program, copied_choices, copied_lines, copied_message,
  enter_student_with_a_near_miss_and_a_gap, enter_student_with_a_thin_backup, open_list, outlooks,
  remove_choice,
}

with test_tabs

test "the copied text has the student, the choices in order and the warning" {
  tab = open_tab("/")
  open_list(tab)
  for number in [7, 4, 2, 1] { remove_choice(tab, number) }
  expect copied_message(tab) == """
    Preference list for Meera (example) (Rajasthan, OBC-NCL, female)
    Ranks: Main common 31,240; Main OBC-NCL 9,860; Advanced common 14,900; Advanced OBC-NCL 3,720

    Check the order. Choice 3 is below a likely choice, but isn't likely itself.
    A seat in all five years. Past cutoffs are a guide, and not a promise.

    1. Electronics at Sarang Regional Institute: Borderline. Cleared 3 of 4 years, 1 missing.
    2. Mechanical at Marwa Regional Institute: Safe. Cleared 5 of 5 years.
    3. Mathematics and Computing at Maand Institute of Technology: Borderline. Cleared 3 of 5 years. Choice 2 was cleared in all five years, so this would never have been the final seat. It's below a likely choice, so check the order.

    These colleges and cutoffs are made up. Past cutoffs are a guide, and not a promise.
    """
}

test "a rank from a category that the student has left isn't handed out" {
  tab = open_tab("/")
  tab.click("SC")
  open_list(tab)
  expect copied_lines(tab)[1] == "Ranks: Main common 31,240; Advanced common 14,900"
}

test "a printout names the student, and leaves out the form and the buttons" {
  tab = open_tab("/")
  open_list(tab)
  expect tab.is_visible("Print") and not tab.is_visible(css(".letterhead"))
  tab.set_printing(true)
  expect tab.texts(css(".letterhead > *"))[..2] == ["Meera (example)", "Rajasthan, OBC-NCL, female"]
  expect tab.count(css(".choice-row")) == 7
  expect not tab.is_visible("Print") and not tab.is_visible("Name")
}

test "the copied text names each rank's list, and gives a missing year as missing" {
  tab = open_tab("/")
  enter_student_with_a_near_miss_and_a_gap(tab)
  add_program(tab, "AI and Data Science at Sarang Regional Institute")
  open_list(tab)
  expect copied_lines(tab)[..7] == [
    "Preference list for Unnamed student (Ladakh, EWS, PwD)",
    "Ranks: Main common 19,456; Main EWS 2,773; Main PwD 512; Main EWS PwD 59",
    "",
    "The order holds up. No borderline or distant choice is below a likely one.",
    "Not known for 2022, 2023, 2024, 2025 and 2026. Add a likely program that has all five years of data.",
    "",
    "1. AI and Data Science at Sarang Regional Institute: Borderline. All 5 years missing. Close in 2026 on the seats with data.",
  ]
}

test "the copied text flags a choice that's blocked, even if it's likely or nothing above it is" {
  tab = open_tab("/")
  open_list(tab)
  expect copied_choices(tab)[6]
    == "7. Computer Science at Des State College: Safe. Cleared 5 of 5 years. Choice 5 was cleared in all five years, so this would never have been the final seat. It's still a good backup."

  for number in [7, 5] { remove_choice(tab, number) }
  expect copied_choices(tab)[4]
    == "5. Mathematics and Computing at Maand Institute of Technology: Borderline. Cleared 3 of 5 years. Each year a higher choice was cleared, so this would never have been the final seat."
}

test "ranks that look swapped are named under the ranks, on paper and in the message" {
  warning = "Main OBC-NCL rank is past the Main common rank. Are the two swapped?"
  tab = open_tab("/")
  tab.type("Main common rank", "9,860")
  tab.type("Main OBC-NCL rank", "31,240")
  open_list(tab)
  expect outlooks(tab)[2..4] == ["Safe", "Safe"]
  expect copied_lines(tab)[2..4] == [warning, ""]
  expect not tab.is_visible(warning)
  tab.set_printing(true)
  expect tab.texts(css(".letterhead > *"))[3] == warning
  tab.set_printing(false)

  tab.type("Main common rank", "31,240")
  tab.type("Main OBC-NCL rank", "9,860")
  expect not copied_message(tab).contains("swapped")
  tab.set_printing(true)
  expect not tab.screen().contains("swapped")
}

test "the message has the advice on order and on seats, and says that a choice has no seat" {
  tab = open_tab("/")
  open_list(tab)
  for number in [7, 5] { remove_choice(tab, number) }
  expect copied_lines(tab)[3..6] == [
    "Check the backups. Choice 5 is flagged. It belongs there only if the student wants it less than those above it.",
    "A seat in all five years. But no choice is safe. Add one to fall back on.",
    "",
  ]

  for _ in 3..=5 { remove_choice(tab, 3) }
  expect copied_lines(tab)[3..5] == [
    "The order holds up. No borderline or distant choice is below a likely one.",
    "No seat in 2022, 2023 and 2024. Add a likely program at the end, to fall back on.",
  ]

  for list in ["common", "OBC-NCL"] { tab.type("Advanced {list} rank", "") }
  expect copied_lines(tab)[7]
    == "2. Electrical at Kedar Institute of Technology: No seat. Nothing to compare. There's no seat to compare here. It needs a rank that isn't entered, or another home state."
}

test "the message marks a thin record, after the outlook" {
  tab = open_tab("/")
  enter_student_with_a_thin_backup(tab)
  expect copied_message(tab).contains(
    "\n2. Chemical at Lalit Regional Institute: Likely. Thin record. Cleared 2 of 2 years, 3 missing. "
  )
}

test "Copy as text says that it copied the list" {
  tab = open_tab("/")
  open_list(tab)
  tab.click("Copy as text")
  expect tab.is_visible("Copied the list.") and tab.count(css(".toast")) == 1
}

type RefusingCopier {}

RefusingCopier is Copier {
  fn write(self, _text: Str) -> Copier.write { :refused }
}

test "if the browser refuses the copy, it says that instead" with Copier = RefusingCopier {} {
  tab = open_tab("/")
  open_list(tab)
  tab.click("Copy as text")
  expect tab.is_visible("This browser wouldn't copy the list.") and tab.count(css(".toast")) == 1
}
