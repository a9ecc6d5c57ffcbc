// shortlist.tests has the table of rounds that these answers come from.
import test_tabs { BrowserTab, css, open_tab }
import ./steps {
  add_program, add_three_at_bhairavi, copied_choices, enter_student_with_a_thin_backup,
  find_and_add, handle, headlines, listed, open_finder, open_list, order_advice, outlooks,
  remove_choice,
}

with test_tabs

const never_the_seat = "so this would never have been the final seat."
const backup = "It's still a good backup."

fn notes(tab: BrowserTab, number: Int) -> List<Text> {
  tab.texts(css(".choices > li:nth-child({number}) .note span"))
}

test "choices below a sure one are flagged, and the harder of them is singled out" {
  tab = open_tab("/")
  expect tab.is_visible("1 to check")
  open_list(tab)
  for number in 1..=4 { expect notes(tab, number).is_empty() }
  expect notes(tab, 5) == ["Each year a higher choice was cleared, {never_the_seat} {backup}"]
  expect notes(tab, 6) == ["Choice 5 was cleared in all five years, {never_the_seat}"]
  expect notes(tab, 7) == ["Choice 5 was cleared in all five years, {never_the_seat} {backup}"]
  expect tab.count(css(".urgent")) == 1
  expect order_advice(tab)
    == "Check the order. Choice 6 is below a likely choice, but isn't likely itself. Fix the order"
  expect headlines(tab)[1] == "A seat in all five years."
}

test "a flag's button moves the choice above the one that blocks it" {
  tab = open_tab("/")
  open_list(tab)
  tab.click("Move choice 6 above choice 5")
  expect listed(tab) == ["Marwa", "Kedar", "Sarang", "Bihag", "Maand", "Marwa", "Des"]
  expect headlines(tab)[0] == "Check the backups." and not tab.is_visible("1 to check")
}

test "a distant choice below a likely one is out of order, and so is one with no data" {
  tab = open_tab("/")
  open_list(tab)
  remove_choice(tab, 6)
  expect order_advice(tab)
    == "Check the backups. Choices 5 and 6 are flagged. Each belongs there only if the student wants it less than those above it."

  // The first choice is distant, and is sent to the end.
  tab.press_in(handle(1), "space")
  for _ in 1..=5 { tab.press("down") }
  tab.press("space")
  expect tab.texts(css(".out-of-order .outlook")) == ["Distant"]
  expect headlines(tab)[0] == "Check the order." and tab.is_visible("1 to check")

  find_and_add(tab, "AI and Data Science at Yaman Institute of Technology")
  expect tab.texts(css(".out-of-order .outlook")) == ["Distant", "No data"]
  expect order_advice(tab)
    == "Check the order. Choices 6 and 7 are below a likely choice, but aren't likely themselves. Fix the order"
  expect tab.count(css(".urgent")) == 2 and tab.is_visible("2 to check")
}

test "a list that would have won nothing says in which years" {
  tab = open_tab("/")
  open_list(tab)
  for _ in 4..=7 { remove_choice(tab, 4) }
  expect headlines(tab)[1] == "No seat in 2023."
  remove_choice(tab, 3)
  expect headlines(tab)[1] == "No seat in 2022, 2023 and 2024."
}

test "a blocker with missing years isn't said to block for certain" {
  tab = open_tab("/")
  open_list(tab)
  for _ in 1..=7 { remove_choice(tab, 1) }
  open_finder(tab)
  add_program(tab, "Electronics at Jog Regional Institute")
  add_program(tab, "AI and Data Science at Bihag Regional Institute")
  open_list(tab)
  expect notes(tab, 2) == [
    "Choice 1 was cleared in every year that isn't missing. The missing years leave this open. {backup}",
  ]
  expect headlines(tab)[0] == "Check the backups."
  remove_choice(tab, 2)
  expect headlines(tab)[1] == "Not known for 2024 and 2026."
}

test "a choice stays listed, with a note, when the student loses its seats" {
  tab = open_tab("/")
  open_list(tab)
  tab.type("Home state", "kerala")
  expect tab.texts(css("li:nth-child(7) .fate")) == List<Text>.filled(5, "No seat")
  expect tab.count(css("li:nth-child(7) .fate.blank")) == 5
  expect tab.has_text(css("li:nth-child(7) .note"), "There's no seat to compare here.")
  expect copied_choices(tab)[6]
    == "7. Computer Science at Des State College: No seat. Nothing to compare. There's no seat to compare here. It needs a rank that isn't entered, or another home state."
}

test "the order doesn't hold up until the last flagged choice has gone" {
  tab = open_tab("/")
  open_list(tab)
  for number in [7, 5] { remove_choice(tab, number) }
  expect order_advice(tab)
    == "Check the backups. Choice 5 is flagged. It belongs there only if the student wants it less than those above it."
  remove_choice(tab, 5)
  expect headlines(tab)[0] == "The order holds up."
}

test "a choice with no seat shows no flag, so it isn't a backup to check" {
  tab = open_tab("/")
  open_list(tab)
  for number in [6, 4, 3, 2, 1] { remove_choice(tab, number) }
  expect headlines(tab)[0] == "Check the backups."
  tab.type("Home state", "kerala")
  expect outlooks(tab) == ["Safe", "No seat"]
  expect headlines(tab)[0] == "The order holds up."
}

test "three or more choices in a row are named as a range, under both headings" {
  tab = open_tab("/")
  add_three_at_bhairavi(tab)
  expect order_advice(tab)
    == "Check the order. Choices 6 and 8–10 are below a likely choice, but aren't likely themselves. Fix the order"
  expect tab.texts(css("li:nth-child(5) .fate"))[2] == "Maybe held"

  // With the top ranks, every choice is likely.
  for exam in ["Main", "Advanced"] { tab.type("{exam} OBC-NCL rank", "1") }
  expect order_advice(tab).starts_with("Check the backups. Choices 2–10 are flagged.")
}

test "a choice that owns up to a miss isn't called a good backup, and keeps the rest of its flag" {
  flag = "Choice 1 was cleared in all five years, {never_the_seat}"
  tab = open_tab("/")
  enter_student_with_a_thin_backup(tab)
  expect notes(tab, 2) == [flag]
  expect copied_choices(tab)[1]
    == "2. Chemical at Lalit Regional Institute: Likely. Thin record. Cleared 2 of 2 years, 3 missing. Missed in 2023, 2024 and 2026 on the seats with data. {flag}"
  tab.set_printing(true)
  expect notes(tab, 2) == [flag] and not tab.screen().contains(backup)
}
