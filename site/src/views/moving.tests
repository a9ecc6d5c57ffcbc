import test_tabs { BrowserTab, css, open_blank_tab, open_tab, role, wait }
import ./steps {
  add_all_nearby, handle, listed, names, number_field, open_list, order_advice, outlooks, type_over,
}

with test_tabs

// The whole row is in the window, and Undo isn't over it.
fn is_in_view(tab: BrowserTab, number: Int, height: F64) -> Bool {
  wait(1s)
  row = tab.bounding_box(css(".choices > li:nth-child({number}) .choice-row"))
  row.y >= 0.0 and row.y + row.height <= height and not row.overlaps(tab.bounding_box(css("#undo")))
}

test "a choice moves to the number that's typed over its own, and past the end means last" {
  tab = open_tab("/")
  open_list(tab)
  type_over(tab, 5, "1")
  moved = names(tab)
  expect moved[0] == "Mechanical at Marwa" and tab.is_focused(number_field(1))
  expect order_advice(tab).starts_with("Check the order. Choices 2–6 are")
  for typed in ["0", "2.5", "x", ""] {
    type_over(tab, 1, typed)
    expect names(tab) == moved and tab.texts(role(:alert)) == ["Enter a number from 1 to 7."]
  }

  type_over(tab, 1, "99")
  expect names(tab)[6] == "Mechanical at Marwa" and tab.is_focused(number_field(7))
  expect tab.count(role(:alert)) == 0
  for number in 1..=7 { expect tab.value(number_field(number)) == "{number}" }
}

test "a number is typed over without being cleared first, again and again" {
  tab = open_tab("/")
  open_list(tab)
  tab.click(number_field(2))
  for (key, number) in [("4", 4), ("0", 4), ("3", 3)] {
    tab.press(key)
    tab.press("enter")
    expect listed(tab)[number - 1] == "Kedar"
  }

  tab.press("ctrl+z")
  expect listed(tab)[3] == "Kedar"
}

test "a number that's left, given up or unchanged moves nothing, and isn't a step to undo" {
  tab = open_tab("/")
  open_list(tab)
  tab.type(number_field(2), "5")
  expect not tab.is_visible(css("button", text: "Move"))
  tab.press("tab")
  expect tab.value(number_field(2)) == "2"
  type_over(tab, 2, "x")
  tab.press("escape")
  expect tab.value(number_field(2)) == "2" and tab.count(role(:alert)) == 0
  type_over(tab, 2, "2")
  type_over(tab, 7, "8")
  expect tab.value(number_field(7)) == "7" and tab.is_disabled("Undo")
}

test "on a phone, a tap on Move stands in for Enter" {
  tab = open_blank_tab()
  tab.add_touch_screen()
  tab.visit("/")
  tab.resize(360, 700)
  open_list(tab)
  type_over(tab, 7, "x")
  expect not tab.overflows_horizontally(css("html"))
  tab.type(number_field(7), "2")
  tab.tap("Move")
  expect listed(tab)[1] == "Des" and is_in_view(tab, 2, 700.0)
}

test "a choice that's moved far is in view and has the focus, however it was moved" {
  set_time_limit(2m)
  tab = open_tab("/")
  tab.resize(each(360, 1280), 700)
  add_all_nearby(tab)
  last = listed(tab).size
  for (from, to) in [(1, last), (last, 1), (2, 20)] {
    type_over(tab, from, "{to}")
    expect tab.is_focused(number_field(to)) and is_in_view(tab, to, 700.0)
  }

  tab.click(css(".choices > li:last-child .note button"))
  first_likely =
    outlooks(tab).find_where(said => said is "Likely" | "Safe") else panic("one is likely")
  expect tab.is_focused(handle(first_likely + 1)) and is_in_view(tab, first_likely + 1, 700.0)

  tab.press_in(handle(1), "space")
  for _ in 1..=12 { tab.press("down") }
  tab.press("space")
  expect tab.is_focused(handle(13)) and is_in_view(tab, 13, 700.0)

  tab.drag(css(".choices > li:nth-child(13) .about"), css(".choices > li:nth-child(12) .about"))
  expect tab.is_focused(handle(12)) and is_in_view(tab, 12, 700.0)
}

test "after Remove the focus is on the next row, or else the one before" {
  tab = open_tab("/")
  open_list(tab)
  steps.remove_choice(tab, 6)
  expect tab.is_focused("Remove Computer Science at Des State College")
  tab.press("enter")
  expect tab.is_focused("Remove Mechanical at Marwa Regional Institute")
  steps.remove_choice(tab, 1)
  expect tab.is_focused("Remove Electrical at Kedar Institute of Technology")
  for _ in 1..=4 { tab.press("enter") }
  expect tab.is_focused("Look for programs")
}

test "a printout has each choice's real number, whatever is being typed" {
  tab = open_tab("/")
  open_list(tab)
  tab.type(number_field(2), "5")
  tab.set_printing(true)
  expect tab.texts(css(".place")) == ["1", "2", "3", "4", "5", "6", "7"]
  expect not tab.is_visible(number_field(2))
}
