// The finder's Add all and Remove all.
import test_tabs { BrowserTab, css, open_tab }
import ./steps { listed, names, open_finder, open_list, order_advice, remove_choice }

with test_tabs

fn buttons(tab: BrowserTab) -> List<Text> { tab.texts(css(".all button")) }

test "a search's programs are added around the old choices, removed, and brought back" {
  tab = open_tab("/")
  tab.type("Search", "jaipur")
  expect buttons(tab) == ["Add all 4", "Remove all 2"]
  tab.click("Add all 4")
  expect tab.is_disabled("Add all 0") and tab.is_focused(css("#all"))
  open_list(tab)
  eleven = names(tab)
  expect eleven == [
    "Computer Science at Marwa",
    "Electrical at Kedar",
    "Electronics at Sarang",
    "Computer Science at Bihag",
    "AI and Data Science at Marwa",
    "Electronics at Marwa",
    "Mechanical at Marwa",
    "Mathematics and Computing at Maand",
    "Computer Science at Des",
    "Civil at Marwa",
    "Metallurgy at Marwa",
  ]
  expect order_advice(tab).starts_with("Check the order. Choice 8 is below")

  open_finder(tab)
  tab.click("Remove all 6")
  expect tab.is_disabled("Remove all 0") and tab.is_enabled("Add all 6")
  open_list(tab)
  expect listed(tab) == ["Kedar", "Sarang", "Bihag", "Maand", "Des"]
  tab.click("Undo")
  expect names(tab) == eleven and tab.is_visible("Undid removing 6 choices.")
  tab.click("Undo")
  expect listed(tab) == ["Marwa", "Kedar", "Sarang", "Bihag", "Marwa", "Maand", "Des"]
  expect tab.is_visible("Undid adding 4 choices.")
}

test "Add all reaches every page, and Remove all keeps to its outlook" {
  set_time_limit(2m)
  tab = open_tab("/")
  tab.click("Add all 229")
  open_list(tab)
  all = names(tab)
  expect all.size == 236
  expect [all[4], all[98], all[235]]
    == ["Computer Science at Bhairavi", "Mechanical at Marwa", "Civil at Des"]
  expect order_advice(tab).starts_with("Check the order. Choice 100 is below")

  open_finder(tab)
  tab.click(css(".group.is-distant"))
  tab.click("Remove all 72")
  open_list(tab)
  expect listed(tab).size == 164
  expect order_advice(tab).starts_with("Check the order. Choice 28 is below")
}

test "with no likely choice, the harder programs go at the end, ahead of the new likely ones" {
  tab = open_tab("/")
  open_list(tab)
  for number in [7, 5, 4, 3, 2] { remove_choice(tab, number) }
  open_finder(tab)
  tab.type("Search", "jaipur")
  tab.click("Add all 5")
  open_list(tab)
  expect names(tab).map(name => copy name.cut(' ').0)
    == ["Computer", "Mathematics", "AI", "Electronics", "Mechanical", "Civil", "Metallurgy"]
}

test "programs with no data go by name" {
  tab = open_tab("/")
  tab.click(css(".group.is-unknown"))
  tab.click("Add all 5")
  open_list(tab)
  expect listed(tab)[4..9] == ["Hamsadhwani", "Hindol", "Kirwani", "Purvi", "Yaman"]
}

test "Remove all leaves a choice that has no seat, and an empty table disables both buttons" {
  tab = open_tab("/")
  tab.type("Home state", "kerala")
  tab.click("Remove all 6")
  tab.type("Search", "hogwarts")
  expect tab.is_disabled("Add all 0") and tab.is_disabled("Remove all 0")
  open_list(tab)
  expect listed(tab) == ["Des"]
}

test "one program is added and removed as one choice" {
  tab = open_tab("/")
  tab.type("Search", "marwa civil")
  tab.click("Add all 1")
  expect tab.is_visible("Added 1 choice.")
  tab.click("Remove all 1")
  expect tab.is_visible("Removed 1 choice.")
}
