// The years above the list's cells, far down a long list.
import test_tabs { BrowserTab, css, open_tab, wait }
import ./steps { add_all_nearby, number_field, open_list, type_over }

with test_tabs

const height = 768

const focused_row = ".choices > li:focus-within .choice-row"

// The years are in view, and the row that has the focus is below them.
fn check_focused_row(tab: BrowserTab) {
  heads = tab.bounding_box(css(".column-heads"))
  expect heads.y >= 0.0 and not heads.overlaps(tab.bounding_box(css(".toolbar")))
  expect tab.bounding_box(css(focused_row)).y >= heads.y + heads.height
}

// All of that row is in the window too, and each year is over its own cell.
fn check_moved_row(tab: BrowserTab) {
  wait(1s)
  check_focused_row(tab)
  box = tab.bounding_box(css(focused_row))
  expect box.y + box.height <= F64(height)
  for at in 1..=5 {
    year = tab.bounding_box(css(".column-heads .years span:nth-child({at})"))
    cell = tab.bounding_box(css("{focused_row} .fate:nth-child({at})"))
    expect (year.x - cell.x).abs() < 2.0 and (year.width - cell.width).abs() < 2.0
  }
}

// It has about 30 choices, and the 20th has just been moved up from the end.
fn open_long_list(width: Int) -> BrowserTab {
  tab = open_tab("/")
  tab.resize(width, height)
  add_all_nearby(tab)
  type_over(tab, 1, "99")
  type_over(tab, tab.count(css(".choice-row")), "20")
  tab
}

test "the years stay over their cells when a choice is moved far down, and back up" {
  set_time_limit(2m)
  tab = open_tab("/")
  tab.resize(1366, height)
  tab.click("Add all 229")
  open_list(tab)
  for (from, to) in [(3, 200), (200, 100)] {
    type_over(tab, from, "{to}")
    expect tab.is_focused(number_field(to))
    check_moved_row(tab)
    expect tab.texts(css(".column-heads .years span")) == ["2022", "2023", "2024", "2025", "2026"]
  }
}

test "the years never cover the row that the keyboard goes up to" {
  set_time_limit(2m)
  tab = open_long_list(each(710, 1100, 1366))
  check_moved_row(tab)
  for _ in 1..=25 {
    tab.press("shift+tab")
    check_focused_row(tab)
  }
}

test "nor one that's carried up by the arrow keys, or moved by a button" {
  set_time_limit(2m)
  tab = open_long_list(each(710, 1366))
  tab.press("shift+tab")
  tab.press("space")
  for key in ["up", "up", "up", "up", "space"] {
    tab.press(key)
    check_moved_row(tab)
  }

  tab.click(css(".choices > li:last-child .note button:last-child"))
  check_moved_row(tab)
}

test "nor the row that gets the focus when one that's half under them is removed" {
  tab = open_long_list(1366)
  wait(1s)
  heads = tab.bounding_box(css(".column-heads"))
  button = tab.bounding_box(css(".choices > li:nth-child(20) .remove"))
  tab.scroll_by(css(".column-heads"), 0.0, button.y + 10.0 - heads.y - heads.height)
  wait(1s)
  tab.click(css(".choices > li:nth-child(20) .remove"))
  check_moved_row(tab)
}

test "in a narrow window, where each cell names its year, the heading scrolls away" {
  tab = open_long_list(390)
  wait(1s)
  expect tab.bounding_box(css(".column-heads")).y < 0.0
}
