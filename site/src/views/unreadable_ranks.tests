// A rank that can't be read, and how it's saved and warned of.
import test_tabs { BrowserTab, css, open_tab, role, wait }
import ./steps {
  add_first_program, copied_lines, copied_message, likely_count, open_finder, open_list, open_saved,
}

with test_tabs

const field = "Advanced common rank"
const warning = "Advanced common rank can't be read. Those seats aren't counted."

fn open_arjun() -> BrowserTab {
  tab = open_tab("/")
  tab.click("New student")
  tab.type("Name", "Arjun")
  tab.type("Main common rank", "30,000")
  tab.type(field, "3,000")
  expect likely_count(tab) == "129"
  add_first_program(tab)
  tab
}

test "a stray key in a rank is saved, and is warned of everywhere until it's corrected" {
  tab = open_arjun()
  tab.type(field, "3,000.")
  wait(1s)
  if each(true, false) {
    tab.reload()
  } else {
    tab.click("Students")
    tab.click("Open the example")
    expect not tab.is_visible(warning)
    open_saved(tab, "Arjun")
  }

  expect tab.value(field) == "3,000." and likely_count(tab) == "75"
  expect tab.texts(role(:alert)) == ["Enter a whole rank, such as 12,450."]
  expect tab.is_visible(warning)
  open_list(tab)
  expect tab.is_visible(warning) and copied_lines(tab)[2] == warning
  tab.set_printing(true)
  expect tab.is_visible(warning)
  tab.set_printing(false)

  tab.type(field, "")
  tab.paste(field, "3000\t")
  expect tab.count(role(:alert)) == 0 and not tab.is_visible(warning)
  expect not copied_message(tab).contains("can't be read")
  open_finder(tab)
  expect likely_count(tab) == "129"
}

test "tabs and non-breaking spaces are ignored in a rank, and by themselves are a blank" {
  space = each("\t", "\u{a0}", "\u{202f}")
  tab = open_arjun()
  tab.type(field, space)
  expect tab.count(role(:alert)) == 0 and likely_count(tab) == "75"
  tab.type(field, "{space}3{space}000{space}")
  expect tab.count(role(:alert)) == 0 and likely_count(tab) == "129"
}

test "an unreadable rank is warned of just while the form has its field, and is still not entered" {
  warnings: List<Text> = [
    "Main OBC-NCL rank can't be read. Those seats aren't counted.",
    "Advanced OBC-NCL rank can't be read. Those seats aren't counted.",
    "Not entered: Main OBC-NCL rank and Advanced OBC-NCL rank. Those seats aren't counted.",
  ]

  tab = open_tab("/")
  tab.type("Advanced OBC-NCL rank", "0")
  tab.type("Main OBC-NCL rank", " 98.7 ")
  expect tab.texts(css("main .alert")) == warnings
  tab.click("Open")
  expect tab.count(css("main .alert")) == 0
  tab.click("OBC-NCL")
  expect tab.value("Main OBC-NCL rank") == " 98.7 " and tab.texts(css("main .alert")) == warnings
}
