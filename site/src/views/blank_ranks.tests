import test_tabs { css, open_tab }
import ./steps { open_finder, open_list }

with test_tabs

test "a forgotten rank is named on both screens, on paper and in the message, until it's entered" {
  warning = "Not entered: Main SC rank. Those seats aren't counted."
  tab = open_tab("/")
  tab.click("New student")
  tab.click("SC")
  tab.type("Main common rank", "90000")
  expect tab.texts(css(".group.is-likely b")) == ["18"] and tab.is_visible(warning)
  open_list(tab)
  expect tab.is_visible("No choices yet") and tab.is_visible(warning)

  open_finder(tab)
  tab.click(css("tbody tr:first-child .choice"))
  open_list(tab)
  expect tab.is_visible(warning)
  tab.click("Copy as text")
  expect (tab.copied() else "").lines()[1..4] == ["Ranks: Main common 90,000", warning, ""]
  tab.set_printing(true)
  expect tab.is_visible(warning)
  tab.set_printing(false)

  open_finder(tab)
  tab.type("Main SC rank", "3500")
  expect tab.texts(css(".group.is-likely b")) == ["85"] and not tab.screen().contains("Not entered")
}
