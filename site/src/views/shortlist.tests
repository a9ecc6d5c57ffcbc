// The example's choices were first cleared in these rounds, where x is a miss and ? has no data.
//
//              2022 2023 2024 2025 2026
//   1 Marwa     x    x    x    x    x
//   2 Kedar     x    x    x    5    1
//   3 Sarang    4    x    ?    5    3
//   4 Bihag     x    3    3    4    3
//   5 Marwa     1    1    1    1    1
//   6 Maand     x    4    4    x    3
//   7 Des       1    1    1    1    1
import test_tabs { css, open_tab }
import ./steps {
  add_program, enter_student_with_a_near_miss_and_a_gap, find_and_add, handle, list_badges, listed,
  open_finder, open_list, remove_choice, verdicts,
}

with test_tabs

test "each year's replay gives the highest choice that was cleared" {
  tab = open_tab("/")
  open_list(tab)
  expect verdicts(tab) == ["Choice 3", "Choice 4", "Choice 4 or higher", "Choice 2", "Choice 2"]
  expect tab.texts(css(".replays li:nth-child(4) .won"))
    == ["Electrical Kedar Institute of Technology"]
  expect tab.texts(css(".replays li:nth-child(4) .story span"))
    == ["Round 1: choice 5", "Round 4: choice 4", "Round 5: choice 2"]
}

test "each row says what became of that choice in each year" {
  tab = open_tab("/")
  open_list(tab)
  expect tab.texts(css("li:nth-child(3) .fate"))
    == ["Seat, R4", "Missed", "No data", "Cleared", "Cleared"]
  expect tab.texts(css("li:nth-child(4) .fate"))
    == ["Missed", "Seat, R3", "At least", "Held, R4", "Cleared"]
  expect tab.texts(css("li:nth-child(3) .about")) == ["Borderline ₹1,50,000 · 546 km"]
  tab.type("Lives near", "jaipur")
  expect tab.texts(css("li:nth-child(3) .about")) == ["Borderline ₹1,50,000 · 705 km"]
}

test "a year's final seat stands out, and each cell explains itself" {
  tab = open_tab("/")
  open_list(tab)
  expect tab.texts(css(".fate.won")) == ["Seat, R5", "Seat, R1", "Seat, R4", "Seat, R3", "At least"]
  tips = [2, 3, 4, 5].map(
    year => tab.attribute(css("li:nth-child(4) .fate:nth-child({year})"), "data-tip") else ""
  )

  expect tips == [
    "2023: the final seat, from round 3",
    "2024: the seat from round 3, unless a higher choice with no data opened",
    "2025: held from round 4, until a higher choice opened",
    "2026: cleared, but a higher choice was offered instead",
  ]
}

test "no round names its seat for certain, below a choice that has no data" {
  tab = open_tab("/")
  open_list(tab)
  expect tab.texts(css("li:nth-child(5) .fate"))
    == ["Held, R1", "Held, R1", "Maybe held", "Held, R1", "Cleared"]
  expect tab.attribute(css("li:nth-child(5) .fate:nth-child(3)"), "data-tip")
    == "2024: held from round 1, unless a higher choice with no data opened first"
  expect tab.texts(css(".replays li:nth-child(3) .story span"))
    == ["Round 1: choice 5 or higher", "Round 3: choice 4 or higher"]
}

test "a year with a gap isn't called a year with no seat" {
  tab = open_tab("/")
  open_list(tab)
  for _ in 4..=7 { remove_choice(tab, 4) }
  expect verdicts(tab) == ["Choice 3", "No seat", "Not known", "Choice 2", "Choice 2"]
  expect tab.texts(css(".replays .is-missed .year")) == ["2023"]
  expect tab.texts(css(".replays .is-missing .year")) == ["2024"]
  expect tab.texts(css(".replays em"))
    == ["No choice was cleared.", "Data is missing, and nothing else was cleared."]
}

test "moving a choice changes the replay" {
  tab = open_tab("/")
  open_list(tab)
  tab.press_in(handle(2), "space")
  for key in ["down", "down", "space"] { tab.press(key) }
  expect listed(tab) == ["Marwa", "Sarang", "Bihag", "Kedar", "Marwa", "Maand", "Des"]
  expect verdicts(tab) == ["Choice 2", "Choice 3", "Choice 3 or higher", "Choice 2", "Choice 2"]
}

test "a row can be dragged to the top" {
  tab = open_tab("/")
  open_list(tab)
  tab.drag(css(".choices > li:nth-child(3) .about"), css(".choices > li:nth-child(1) .about"))
  expect listed(tab) == ["Sarang", "Marwa", "Kedar", "Bihag", "Marwa", "Maand", "Des"]
}

test "a move that's given up changes nothing" {
  tab = open_tab("/")
  open_list(tab)
  before = listed(tab)
  tab.press_in(handle(2), "space")
  for key in ["down", "escape"] { tab.press(key) }
  expect listed(tab) == before
}

test "a program is added at the end, and a second press takes it off" {
  tab = open_tab("/")
  button = "List Electronics at Jog Regional Institute"
  tab.click(button)
  expect tab.texts(css("tbody tr:first-child .choice")) == ["No. 8"]
  open_list(tab)
  expect listed(tab)[7] == "Jog"
  open_finder(tab)
  tab.click(button)
  expect tab.texts(css("tbody tr:first-child .choice")) == ["Add"]
  expect list_badges(tab)[0] == "7"
}

test "the filters don't hide anything on the list" {
  tab = open_tab("/")
  tab.type("Distance limit", "100")
  open_list(tab)
  expect listed(tab).size == 7
}

test "an empty list leads back to the programs" {
  tab = open_tab("/")
  open_list(tab)
  for _ in 1..=7 { remove_choice(tab, 1) }
  expect not tab.is_visible("Search")
  tab.click("Look for programs")
  expect tab.is_visible("Search")
}

test "a near miss is shown as close, under its own year" {
  tab = open_tab("/")
  find_and_add(tab, "Electronics at Kafi Regional Institute")
  expect tab.texts(css("li:nth-child(8) .fate")) == ["Missed", "Close", "Close", "Close", "Close"]
  expect tab.attribute(css("li:nth-child(8) .fate:first-child"), "data-tip") == "2022: missed"
}

test "a year with a near miss on one seat and no data for another isn't shown as missed" {
  tab = open_tab("/")
  enter_student_with_a_near_miss_and_a_gap(tab)
  add_program(tab, "AI and Data Science at Sarang Regional Institute")
  open_list(tab)
  expect tab.texts(css(".fate.blank")) == List<Text>.filled(5, "No data")
  expect tab.attribute(css(".fate:last-child"), "data-tip")
    == "2026: no data for one seat, and just missed another"
  expect verdicts(tab) == List<Text>.filled(5, "Not known")
}

// Chemical at Todi was cleared in round 1 until 2024. In 2025 the student's best seat there has no
// data, and another opened in round 4. In 2026 they all have data, and the first opened in round 2.
test "a choice with a gap of its own isn't said to have stayed shut until a late round" {
  tab = open_tab("/")
  find_and_add(tab, "Chemical at Todi Regional Institute")
  for _ in 1..=7 { remove_choice(tab, 1) }
  expect tab.texts(css(".fate")) == ["Seat, R1", "Seat, R1", "Seat, R1", "Seat", "Seat, R2"]
  expect tab.attribute(css(".fate:nth-child(4)"), "data-tip")
    == "2025: the final seat, from round 4 or sooner"
  expect tab.texts(css(".story span"))[3..] == ["By round 4: choice 1", "Round 2: choice 1"]
}

test "nor is one that was only held on the way up" {
  tab = open_tab("/")
  find_and_add(tab, "Chemical at Todi Regional Institute")
  for number in [7, 6, 5, 4, 3, 1] { remove_choice(tab, number) }
  expect tab.texts(css("li:nth-child(2) .fate"))[3] == "Held"
  expect tab.attribute(css("li:nth-child(2) .fate:nth-child(4)"), "data-tip")
    == "2025: held from round 4 or sooner, until a higher choice opened"
  expect tab.texts(css(".replays li:nth-child(4) .story span"))
    == ["By round 4: choice 2", "Round 5: choice 1"]
}
