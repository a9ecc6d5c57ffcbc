import test_tabs { css, open_tab }

with test_tabs

test "the guide opens and closes" {
  tab = open_tab("/")
  tab.click("Guide")
  expect tab.is_visible("Missed by more than 5% in every year that has data.")
  tab.click("Close")
  expect tab.count(css("dialog")) == 0
}
