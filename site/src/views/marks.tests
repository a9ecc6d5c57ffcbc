import test_tabs { css, open_tab }
import ./steps {
  add_program, close_details, copied_choices, enter_student_with_a_near_miss_and_a_gap,
  open_details, open_list,
}

with test_tabs

// In 2026 the Open seat was missed and the PwD seat has no data. In 2024 neither has any.
test "a likely program owns up to a miss in a missing year, wherever it's shown" {
  missed = "Missed in 2026 on the seats with data."
  title = "Computer Science at Sohini Institute of Computing"
  tab = open_tab("/")
  tab.click("New student")
  tab.click("Disability (PwD)")
  tab.type("Main common rank", "30000")
  tab.type("Main PwD rank", "29000")
  tab.type("Search", "sohini computer")
  expect tab.texts(css("tbody td"))[1] == "Likely Cleared 3 of 3 years, 2 missing {missed}"

  add_program(tab, title)
  open_details(tab, title)
  expect tab.texts(css("dialog .uncounted")) == [missed]
  close_details(tab)

  open_list(tab)
  expect tab.texts(css(".choice-row .uncounted")) == [missed]
  expect tab.texts(css(".fate"))[4] == "No data"
  expect copied_choices(tab)[0] == "1. {title}: Likely. Cleared 3 of 3 years, 2 missing. {missed}"

  tab.set_printing(true)
  expect tab.is_visible(css(".choice-row .uncounted", text: missed))
}

test "a program that's borderline with every year missing says why" {
  tab = open_tab("/")
  enter_student_with_a_near_miss_and_a_gap(tab)
  expect tab.is_visible("Close in 2026 on the seats with data.")
}
