import random
import test_tabs { BrowserTab, css, open_tab, wait }
import ./steps {
  add_first_program, add_program, delete_student, list_badges, listed, open_in_new_tab, open_list,
  open_saved, remove_choice, wait_and_reload,
}

with test_tabs

// Both have the example open, and the first has removed a choice.
fn two_tabs() -> (BrowserTab, BrowserTab) {
  first = open_tab("/")
  open_list(first)
  remove_choice(first, 1)
  second = open_in_new_tab("Meera (example)")
  open_list(second)
  (first, second)
}

test "Undo takes back each change, latest first, and says which" {
  tab = open_tab("/")
  expect tab.is_disabled("Undo")
  add_program(tab, "Electronics at Jog Regional Institute")
  open_list(tab)
  tab.click("Move choice 6 above choice 5")
  remove_choice(tab, 1)
  expect tab.count("Undo") == 1

  tab.click("Undo")
  expect listed(tab) == ["Marwa", "Kedar", "Sarang", "Bihag", "Maand", "Marwa", "Des", "Jog"]
  expect tab.is_visible("Undid removing Computer Science at Marwa Regional Institute.")
  tab.click("Undo")
  expect listed(tab) == ["Marwa", "Kedar", "Sarang", "Bihag", "Marwa", "Maand", "Des", "Jog"]
  expect tab.is_visible("Undid moving Mathematics and Computing at Maand Institute of Technology.")
  expect tab.is_focused("Undo")
  tab.click("Undo")
  expect listed(tab).size == 7 and tab.is_disabled("Undo") and tab.is_focused(css("#undo"))
  expect tab.is_visible("Undid adding Electronics at Jog Regional Institute.")
}

test "each removed choice goes back in its own place, even once the toasts have gone" {
  tab = open_tab("/")
  open_list(tab)
  before = listed(tab)
  remove_choice(tab, 3)
  expect listed(tab) == ["Marwa", "Kedar", "Bihag", "Marwa", "Maand", "Des"]
  tab.click("Undo")
  expect listed(tab) == before

  remove_choice(tab, 2)
  expect tab.is_visible("Removed Electrical at Kedar Institute of Technology.")
  remove_choice(tab, 3)
  if each(false, true) {
    wait(11s)
    expect tab.count(css(".toast")) == 0
  }

  tab.click("Undo")
  expect listed(tab) == ["Marwa", "Sarang", "Bihag", "Marwa", "Maand", "Des"]
  tab.click("Undo")
  expect tab.is_visible("Undid removing Electrical at Kedar Institute of Technology.")
  expect listed(tab) == before and tab.is_disabled("Undo")
}

// random_lists.tests undoes every kind of change, but never waits for a save between them.
test "Undo retraces changes that have each been saved before the next" {
  var rng = random.new(each(0..3)), earlier = List<List<Text>>()
  tab = open_tab("/")
  open_list(tab)
  for step in 0..12 {
    wait(1s)
    before = listed(tab)
    if earlier.is_empty() or (step < 6 and rng.chance(0.8)) {
      remove_choice(tab, rng.between(1, before.size))
      earlier.push(before)
    } else {
      tab.click("Undo")
      expect listed(tab) == earlier.pop()
    }

    expect tab.is_disabled("Undo") == earlier.is_empty()
  }
}

test "Undo leaves the name, the ranks and the filters as they are" {
  tab = open_tab("/")
  add_program(tab, "Electronics at Jog Regional Institute")
  tab.type("Name", "Zoya")
  tab.type("Main OBC-NCL rank", "9000")
  tab.type("Search", "civil")
  tab.click("Undo")
  expect list_badges(tab)[0] == "7" and tab.is_disabled("Undo")
  expect ["Name", "Main OBC-NCL rank", "Search"].map(field => tab.value(field))
    == ["Zoya", "9,000", "civil"]
}

test "Ctrl+Z is Undo, except in a field" {
  tab = open_tab("/")
  open_list(tab)
  remove_choice(tab, 1)
  tab.press_in("Name", "ctrl+z")
  expect listed(tab).size == 6
  tab.press_in(css(".choices > li:last-child .remove"), "ctrl+z")
  expect listed(tab).size == 7
}

test "what's undone is saved, and a reload ends the history" {
  tab = open_tab("/")
  open_list(tab)
  for _ in 1..=2 { remove_choice(tab, 1) }
  tab.click("Undo")
  wait_and_reload(tab)
  open_list(tab)
  expect listed(tab).size == 6 and tab.is_disabled("Undo")
}

test "coming back to a student doesn't bring back their history" {
  tab = open_tab("/")
  add_program(tab, "Electronics at Jog Regional Institute")
  tab.click("New student")
  open_saved(tab, "Meera (example)")
  expect list_badges(tab)[0] == "8" and tab.is_disabled("Undo")
}

test "another tab's change to this list ends the history, even if that tab takes it back" {
  (first, second) = two_tabs()
  expect first.is_enabled("Undo") and second.is_disabled("Undo")
  first.hide()
  remove_choice(second, 1)
  wait(1s)
  second.click("Undo")
  wait(1s)
  first.show()
  expect listed(first).size == 6 and first.is_disabled("Undo")

  // A new history goes back only as far as that.
  remove_choice(first, 1)
  first.click("Undo")
  expect listed(first).size == 6 and first.is_disabled("Undo")
}

test "another tab's change to a rank, or to another student's list, doesn't end it" {
  (first, second) = two_tabs()
  second.type("Main OBC-NCL rank", "9000")
  second.click("New student")
  second.type("Main common rank", "4200")
  add_first_program(second)
  wait(1s)
  first.click("Undo")
  expect listed(first).size == 7 and first.value("Main OBC-NCL rank") == "9,000"
}

test "a student whom another tab has deleted leaves no list to bring back" {
  first = open_tab("/")
  first.click("New student")
  first.type("Main common rank", "4200")
  for _ in 1..=2 { first.click(css("tbody tr:first-child .choice")) }
  wait(1s)
  second = open_tab("/")
  delete_student(second, "Unnamed student")
  wait(1s)
  expect first.is_disabled("Undo")
}

test "Undo is in view at the top and the bottom of both screens, and isn't printed" {
  set_time_limit(2m)
  tab = open_tab("/")
  tab.resize(each(360, 1280), 600)
  add_program(tab, "Electronics at Jog Regional Institute")
  for screen in 1..=2 {
    tab.click(css(".screens [role=tab]:nth-child({screen})"))
    for end in [
      "Guide",
      css(
        if screen == 1 { "tbody tr:last-child .choice" } else { ".choices > li:last-child .remove" }
      ),
    ] {
      tab.focus(end)
      box = tab.bounding_box("Undo")
      expect box.y >= 0.0
        and box.y + box.height <= 600.0
        and not box.overlaps(tab.bounding_box(end))
    }
  }

  remove_choice(tab, 1)
  expect not tab.bounding_box("Undo").overlaps(tab.bounding_box(css(".toast")))
  tab.set_printing(true)
  expect not tab.is_visible("Undo")
}

test "far down a screen, Undo doesn't scroll the page, and the other screen opens at its top" {
  tab = open_tab("/")
  tab.click(css("tbody tr:last-child .choice"))
  before = tab.bounding_box(css("thead")).y
  tab.click("Undo")
  expect before < 0.0 and tab.bounding_box(css("thead")).y == before
  open_list(tab)
  toolbar = tab.bounding_box(css(".toolbar"))
  expect tab.bounding_box(css(".advice")).y >= toolbar.y + toolbar.height
}
