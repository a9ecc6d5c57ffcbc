import test_tabs { css, open_tab }
import ./views/steps { close_details, open_details, open_list }

with test_tabs

test "the guide opens and closes" {
  tab = open_tab("/")
  tab.click("Guide")
  expect tab.is_visible("Missed by more than 5% in every year that has data.")
  expect tab.has_text(css("dialog"), "a closing rank 20% or more past the student's")
  expect tab.texts(css("dt")).last_items(4) == ["Add all", "Moving", "Keep here", "Undo"]
  tab.click("Close")
  expect tab.count(css("dialog")) == 0
}

test "nothing runs off the side of a phone, a tablet or a small laptop" {
  set_time_limit(2m)
  for width in [360, 800, 1100, 1280] {
    tab = open_tab("/")
    tab.resize(width, 800)
    expect not tab.overflows_horizontally(css("html"))
    expect not tab.overflows_horizontally(css(".results"))
    open_details(tab, "Electronics at Jog Regional Institute")
    expect not tab.overflows_horizontally(css(".rounds"))
    close_details(tab)
    open_list(tab)
    expect not tab.overflows_horizontally(css("html"))
    expect not tab.overflows_horizontally(css(".fate", text: "Maybe held"))
    tab.close()
  }
}

test "the page stands up to someone who presses things at random" {
  set_time_limit(2m)
  open_tab("/").run_random_steps(120)
}
