// Fix the order, and what it reports.
import test_tabs { css, open_tab }
import ./steps {
  add_three_at_bhairavi, kept, listed, names, open_list, order_advice, remove_choice, type_over,
  verdicts,
}

with test_tabs

test "choices that land together keep their order, and one Undo puts them all back" {
  tab = open_tab("/")
  add_three_at_bhairavi(tab)
  before = names(tab)
  tab.click("Fix the order")
  expect tab.is_visible("Moved 4 choices.") and not tab.is_visible("Fix the order")
  expect names(tab)
    == before[..4] + [
      "Mathematics and Computing at Maand",
      "Computer Science at Bhairavi",
      "Electrical at Bhairavi",
      "Mechanical at Bhairavi",
      "Mechanical at Marwa",
      "Computer Science at Des",
    ]
  expect tab.is_focused("Move Mathematics and Computing at Maand Institute of Technology")
  tab.click("Undo")
  expect names(tab) == before and tab.is_visible("Undid fixing the order.")
}

test "it names the years whose seat is now another program, and not just another number" {
  tab = open_tab("/")
  open_list(tab)
  remove_choice(tab, 4)
  expect tab.texts(css(".replays .won small"))[1..3]
    == List<Text>.filled(2, "Marwa Regional Institute")
  tab.click("Fix the order")
  expect tab.is_visible("Moved 1 choice. The replayed seat changes in 2023 and 2024.")
  expect tab.texts(css(".replays .won small"))[1..3]
    == List<Text>.filled(2, "Maand Institute of Technology")

  // With Mechanical at Marwa first, it's the seat in every year, whatever misses are put above it.
  for number in [4, 3, 2] { remove_choice(tab, number) }
  type_over(tab, 2, "1")
  tab.click("Fix the order")
  expect tab.is_visible("Moved 1 choice.") and verdicts(tab)[0] == "Choice 2"
}

test "a kept choice stays where it is" {
  tab = open_tab("/")
  open_list(tab)
  tab.click("Keep here: choice 6")
  expect not tab.is_visible("Fix the order")
  add_three_at_bhairavi(tab)
  tab.click("Fix the order")
  expect tab.is_visible("Moved 3 choices.") and kept(tab) == ["Maand"]
  expect listed(tab)[4..] == ["Bhairavi", "Bhairavi", "Bhairavi", "Marwa", "Maand", "Des"]
}

test "a choice goes up only as far as the first likely one that its keep doesn't cover" {
  tab = open_tab("/")
  open_list(tab)
  tab.click("Keep here: choice 6")
  type_over(tab, 7, "6")
  tab.click("Fix the order")
  expect listed(tab)[4..] == ["Marwa", "Maand", "Des"] and kept(tab) == ["Maand"]
  expect order_advice(tab).starts_with("Check the backups.")
}

test "the button isn't printed" {
  tab = open_tab("/")
  open_list(tab)
  tab.set_printing(true)
  expect order_advice(tab)
    == "Check the order. Choice 6 is below a likely choice, but isn't likely itself."
}
