import test_tabs { css, open_tab, role, wait }
import ../rank_entry
import ./steps { enter_student_with_a_near_miss_and_a_gap, likely_count }

with test_tabs

test "the fields are the lists that the student can be on" {
  tab = open_tab("/")
  labels = css("fieldset:nth-of-type(2) .rank span")
  expect tab.texts(labels) == ["common rank", "OBC-NCL rank"]
  tab.click("Disability (PwD)")
  expect tab.texts(labels) == ["common rank", "OBC-NCL rank", "PwD rank", "OBC-NCL PwD rank"]
  tab.click("Open")
  expect tab.texts(labels) == ["common rank", "PwD rank"]
}

test "a category rank isn't carried over to another category, and isn't lost" {
  tab = open_tab("/")
  tab.click("SC")
  expect tab.value("Main SC rank") == ""
  expect not tab.has_text(css("table"), "OBC-NCL")
  tab.click("OBC-NCL")
  expect tab.value("Main OBC-NCL rank") == "9,860"
  expect tab.has_text(css("table"), "OBC-NCL")
}

test "a rank gets its commas when the field is left" {
  tab = open_tab("/")
  tab.type("Main common rank", "124500")
  expect tab.value("Main common rank") == "124500"
  tab.focus("Name")
  expect tab.value("Main common rank") == "1,24,500"
}

test "an entry that isn't a rank is pointed out, and the old rank isn't used" {
  tab = open_tab("/")
  tab.type("Main OBC-NCL rank", "98.7")
  tab.focus("Name")
  expect tab.value("Main OBC-NCL rank") == "98.7"
  expect tab.texts(role(:alert)) == ["Enter a whole rank, such as 12,450."]
  expect not tab.has_text(css("table"), "Main OBC-NCL")
  tab.type("Main OBC-NCL rank", "9860")
  expect tab.count(role(:alert)) == 0 and tab.has_text(css("table"), "Main OBC-NCL")
}

test "an entry that isn't a rank gives way to a rank from another tab" {
  (first, second) = (open_tab("/"), open_tab("/"))
  first.type("Main OBC-NCL rank", "98.7")
  first.focus("Name")
  wait(1s)
  second.type("Main OBC-NCL rank", "5000")
  wait(1s)
  expect first.has_text(css("table"), "Main OBC-NCL 5,000")
  expect first.value("Main OBC-NCL rank") == "5,000" and first.count(role(:alert)) == 0
}

test "in both tabs, a field reads as the last rank that was entered in either" {
  field = "Main OBC-NCL rank"
  tabs = [open_tab("/"), open_tab("/")]
  tabs[0].type(field, each("98.7", "", "4200"))
  if each(false, true) { tabs[0].focus("Name") }
  wait(1s)
  last = each("5000", "x")
  tabs[1].type(field, last)
  wait(1s)
  for tab in tabs {
    expect rank_entry.read_entry(tab.value(field)) == rank_entry.read_entry(last)
  }
}

test "ranks that look swapped get a warning" {
  tab = open_tab("/")
  tab.type("Main OBC-NCL rank", "31240")
  expect tab.count(role(:alert)) == 0
  tab.type("Main common rank", "9860")
  expect tab.texts(role(:alert)) == ["This is past the common rank. Are the two swapped?"]
}

test "a category's PwD rank is checked against each wider list, and is still used" {
  warning = css(`.rank:has([aria-label="Main EWS PwD rank"]) [role=alert]`)
  tab = open_tab("/")
  enter_student_with_a_near_miss_and_a_gap(tab)
  tab.type("Search", "")
  expect likely_count(tab) == "125"
  tab.type("Main EWS rank", "59")
  tab.type("Main EWS PwD rank", "2773")
  expect tab.texts(warning) == ["This is past the EWS rank. Are the two swapped?"]
  expect tab.count(role(:alert)) == 1 and likely_count(tab) == "150"

  tab.type("Main EWS rank", "2773")
  tab.type("Main EWS PwD rank", "19457")
  expect tab.texts(warning) == ["This is past the common rank. Are the two swapped?"]
  tab.type("Main EWS PwD rank", "513")
  expect tab.texts(warning) == ["This is past the PwD rank. Are the two swapped?"]
  tab.type("Main EWS PwD rank", "512")
  expect tab.count(role(:alert)) == 0
}

test "a new home state brings a town in that state" {
  tab = open_tab("/")
  tab.type("Home state", "kerala")
  expect tab.value("Lives near") == "thiruvananthapuram"
  tab.type("Lives near", "kota")
  expect tab.value("Home state") == "kerala"
}

test "with no ranks, the page asks for one" {
  tab = open_tab("/")
  for list in ["Main common", "Main OBC-NCL", "Advanced common", "Advanced OBC-NCL"] {
    tab.type("{list} rank", "")
  }

  expect tab.is_visible("Enter a rank to begin") and tab.count(css("table")) == 0
}
