// Keep here and Stop keeping.
import test_tabs { BrowserTab, css, open_tab, wait }
import ./steps {
  copied_choices, kept, listed, open_finder, open_in_new_tab, open_list, order_advice,
  remove_choice, type_over, wait_and_reload,
}

with test_tabs

// The example, with Maand kept below Mechanical at Marwa.
fn open_kept() -> BrowserTab {
  tab = open_tab("/")
  open_list(tab)
  tab.click("Keep here: choice 6")
  tab
}

test "a kept choice isn't out of order, but keeps its flag, and says so everywhere" {
  tab = open_tab("/")
  open_list(tab)
  (cells, replays) = (tab.texts(css(".fate")), tab.texts(css(".replays li")))
  expect tab.is_visible("1 to check") and tab.texts(css(".keep")) == ["Keep here"]
  tab.click("Keep here: choice 6")
  expect not tab.is_visible("1 to check") and tab.is_focused("Stop keeping: choice 6")
  expect order_advice(tab).starts_with("Check the backups. Choices 5–7 are flagged.")
  expect tab.has_text(css("li:nth-child(6) .note"), "Choice 5 was cleared in all five years")
  expect tab.texts(css(".fate")) == cells and tab.texts(css(".replays li")) == replays
  expect kept(tab) == ["Maand"] and tab.is_visible("Kept here on purpose.")

  expect copied_choices(tab)[5]
    == "6. Mathematics and Computing at Maand Institute of Technology: Borderline. Cleared 3 of 5 years. Choice 5 was cleared in all five years, so this would never have been the final seat. Kept here on purpose."

  wait_and_reload(tab)
  open_list(tab)
  expect kept(tab) == ["Maand"]
  tab.set_printing(true)
  expect tab.is_visible("Kept here on purpose.") and not tab.is_visible("Stop keeping: choice 6")
}

test "Stop keeping puts it out of order again, and can be undone" {
  tab = open_kept()
  tab.click("Stop keeping: choice 6")
  expect kept(tab).is_empty() and tab.is_visible("1 to check")
  tab.click("Undo")
  expect kept(tab) == ["Maand"] and tab.is_visible("Kept here on purpose.")
  expect tab.is_visible(
    "Undid ending the keep on Mathematics and Computing at Maand Institute of Technology."
  )
}

test "a keep doesn't cover a likely choice that's moved above it, until it's kept again" {
  tab = open_kept()
  type_over(tab, 7, "6")
  expect listed(tab)[6] == "Maand" and kept(tab).is_empty()
  expect order_advice(tab).starts_with("Check the order. Choice 7 is below")
  tab.click("Keep here: choice 7")
  expect kept(tab) == ["Maand"]
  tab.click("Undo")
  expect kept(tab).is_empty()
  type_over(tab, 7, "6")
  expect kept(tab) == ["Maand"]
}

test "nor one that a new rank makes likely, and Undo leaves the rank alone" {
  tab = open_kept()
  tab.type("Main OBC-NCL rank", "9,000")
  expect order_advice(tab).starts_with("Check the order. Choices 4 and 6 are")
  expect kept(tab).is_empty()
  tab.type("Main OBC-NCL rank", "9,860")
  expect order_advice(tab).starts_with("Check the backups.") and kept(tab) == ["Maand"]
  tab.click("Undo")
  expect kept(tab).is_empty() and tab.value("Main OBC-NCL rank") == "9,860"
  expect tab.is_visible("Undid keeping Mathematics and Computing at Maand Institute of Technology.")
}

test "a keep that isn't needed says nothing, and still holds when it's needed again" {
  tab = open_kept()
  type_over(tab, 6, "1")
  expect kept(tab).is_empty() and tab.count(css(".keep")) == 0
  type_over(tab, 1, "6")
  expect kept(tab) == ["Maand"]
}

test "removing a choice ends its keep, whichever way it's removed, and Undo brings both back" {
  tab = open_kept()
  remove_choice(tab, 6)
  tab.click("Undo")
  expect kept(tab) == ["Maand"]

  open_finder(tab)
  tab.type("Search", "maand mathematics")
  button = "List Mathematics and Computing at Maand Institute of Technology"
  tab.click(if each(true, false) { button } else { "Remove all 1" })
  tab.click(button)
  open_list(tab)
  type_over(tab, 7, "6")
  expect kept(tab).is_empty() and tab.is_visible("1 to check")
}

test "another tab's keep ends this tab's history" {
  first = open_kept()
  second = open_in_new_tab("Meera (example)")
  open_list(second)
  second.click("Stop keeping: choice 6")
  wait(1s)
  expect kept(first).is_empty() and first.is_disabled("Undo")
}
