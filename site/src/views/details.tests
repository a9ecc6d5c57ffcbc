import test_tabs { BrowserTab, css, open_tab, role }
import ./steps { enter_student_with_a_near_miss_and_a_gap, open_details }

with test_tabs

fn open_electronics_at_surat(tab: BrowserTab) {
  tab.type("Search", "gujarat electronics")
  open_details(tab, "Electronics at Sarang Regional Institute")
}

test "only the student's own seats are shown, with the best first" {
  tab = open_tab("/")
  open_electronics_at_surat(tab)
  expect tab.texts(css("dialog [role=tab]"))
    == ["OBC-NCL, female-only", "Open, female-only", "OBC-NCL", "Open"]
  expect tab.texts(css("dialog dd"))
    == ["Borderline", "Cleared 3 of 4 years, 1 missing", "₹1,50,000", "546 km"]
  expect tab.texts(css("dialog dt"))[3] == "From Kota"
  expect tab.has_text(css("dialog"), "quota for students from outside Gujarat")
  expect tab.has_text(css("dialog"), "Not compared: 26 kinds of seat")
  tab.press("escape")
  expect tab.count(css("dialog")) == 0
}

test "the table marks the rounds that were cleared, and the year with no data" {
  tab = open_tab("/")
  tab.type("Main OBC-NCL rank", "9861")
  open_electronics_at_surat(tab)
  expect tab.texts(css("dialog tbody tr:nth-child(1) td"))
    == ["2022", "8,870", "9,460", "9,787", "10,023", "10,181"]
  expect tab.texts(css("dialog tbody tr:nth-child(3) td"))
    == ["2024"] + List<Text>.filled(5, "no data")
  expect tab.texts(css("dialog .cleared"))
    == ["10,023", "10,181", "9,861", "10,043", "10,393", "10,627"]
  expect tab.count(css("dialog circle.is-cleared")) == 6
}

test "the chart puts the rank and the rounds on one scale" {
  tab = open_tab("/")
  open_electronics_at_surat(tab)

  // 7,732 is at 168 and 10,627 is at 22, so 9,860 is at 168 - 146 * 2128 / 2895.
  expect tab.attribute(css("dialog line.rank"), "y1") == "61"
  expect tab.attribute(css("g:nth-of-type(2) circle:first-of-type"), "cy") == "168"
  expect tab.attribute(css("g:nth-of-type(5) circle:last-of-type"), "cy") == "22"
  expect tab.attribute(css("g:nth-of-type(5) line:last-of-type"), "y2") == "22"
  expect (tab.count(css("dialog circle.is-cleared")), tab.count(css("dialog circle.is-missed")))
    == (6, 14)
  expect tab.texts(css("g:nth-of-type(3) text")) == ["No data", "2024"]
}

test "an open seat is compared with the common rank" {
  tab = open_tab("/")
  open_electronics_at_surat(tab)
  tab.click(role(:tab, "Open"))
  expect tab.texts(css("dialog .seat p b")) == ["Main common list", "31,240"]
  expect tab.texts(css("dialog .closing"))[0] == "15,732"
  expect tab.count(css("dialog .cleared")) == 0
}

test "a seat that lacks only a rank is pointed out" {
  tab = open_tab("/")
  tab.type("Main OBC-NCL rank", "")
  open_electronics_at_surat(tab)
  expect tab.texts(css("dialog [role=tab]")) == ["Open, female-only", "Open"]
  expect tab.texts(css("dialog .alert")) == [
    "The student also qualifies for seats on the Main OBC-NCL list. Enter that rank to compare them.",
  ]
}

test "a seat with no data is shown beside the one that was just missed, each with its own rank" {
  tab = open_tab("/")
  enter_student_with_a_near_miss_and_a_gap(tab)
  open_details(tab, "AI and Data Science at Sarang Regional Institute")
  expect tab.texts(css("dialog dd"))[..2] == ["Borderline", "All 5 years missing"]
  expect tab.texts(css("dialog [role=tab]")) == ["EWS PwD", "EWS", "Open", "Open PwD"]
  expect tab.texts(css("dialog .seat p b")) == ["Main EWS PwD list", "59"]
  expect tab.texts(css("dialog tbody tr:last-child td")) == ["2026", "50", "53", "55", "57", "58"]
  tab.click(role(:tab, "Open PwD"))
  expect tab.texts(css("dialog .seat p b")) == ["Main PwD list", "512"]
  expect tab.texts(css("dialog .closing")) == List<Text>.filled(25, "no data")
}

test "the quota follows the home state, and the distance follows the town" {
  tab = open_tab("/")
  tab.type("Home state", "gujarat")
  tab.type("Lives near", "jaipur")
  open_electronics_at_surat(tab)
  expect tab.has_text(css("dialog"), "quota for students from Gujarat")
  expect (tab.texts(css("dialog dt"))[3], tab.texts(css("dialog dd"))[3])
    == ("From Jaipur", "705 km")
}
