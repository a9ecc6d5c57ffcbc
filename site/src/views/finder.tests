// The counts here were worked out apart from this code, from a printout of the archive. They're for
// the example student: OBC-NCL, female, from Rajasthan, with Main ranks of 31,240 and 9,860.
import test_tabs { css, open_tab, role }
import ./steps { add_first_program, counts, enter_student_with_a_near_miss_and_a_gap, open_details }

with test_tabs

test "the programs are counted by outlook, and the counts follow the ranks" {
  tab = open_tab("/")
  expect counts(tab) == ["236", "137", "22", "72", "5"]
  expect tab.has_text(css(".finder > footer"), "53 programs aren't listed")
  tab.type("Main OBC-NCL rank", "3000")
  expect counts(tab) == ["236", "178", "10", "43", "5"]
}

test "the Likely tab says which years it goes by" {
  expect open_tab("/").texts(css(".group.is-likely small")) == ["Every year that isn't missing"]
}

test "an outlook's tab lists just those programs" {
  tab = open_tab("/")
  tab.click(css(".group.is-borderline"))
  expect tab.texts(css("tbody .outlook")) == List.filled(22, "Borderline")
}

test "fees and distance narrow the list together, until they're cleared" {
  tab = open_tab("/")
  tab.type("Fee limit", "125000")
  expect counts(tab) == ["47", "39", "5", "2", "1"]
  tab.type("Distance limit", "300")
  expect counts(tab) == ["5", "5", "0", "0", "0"]
  expect tab.texts(css(".limit b")) == ["Up to ₹1,25,000", "Up to 300 km"]
  expect tab.has_text(css(".finder > footer"), "The filters hide 231 programs.")
  tab.type("Fee limit", "500000")
  expect counts(tab) == ["30", "19", "1", "9", "1"]
  tab.click("Clear filters")
  expect counts(tab)[0] == "236" and tab.texts(css(".limit b")) == ["Any", "Any"]
}

test "several subjects can be chosen" {
  tab = open_tab("/")
  for subject in ["Civil", "Mechanical"] {
    tab.type("Subjects", subject.lower_ascii())
    tab.click(role(:option, subject))
  }

  expect counts(tab) == ["65", "54", "6", "5", "0"]
}

test "a search takes punctuation as a space, and needs only the start of each word" {
  tab = open_tab("/")
  for search in ["civil, jaipur", "civ jai"] {
    tab.type("Search", search)
    expect tab.texts(css("tbody .program")) == ["Civil Marwa Regional Institute, Jaipur"]
  }
}

test "a search doesn't match the middle of a word" {
  tab = open_tab("/")
  tab.type("Search", "ai")
  expect counts(tab)[0] == "25"
  expect tab.texts(css("tbody .program strong")) == List<Text>.filled(25, "AI and Data Science")
}

test "a search that finds nothing says so" {
  tab = open_tab("/")
  tab.type("Search", "hogwarts")
  expect tab.is_visible("Try fewer filters.")
}

test "a row shows its program's figures, and the missing year as missing" {
  tab = open_tab("/")
  tab.type("Lives near", "jaipur")
  tab.type("Search", "gujarat electronics")
  expect tab.texts(css("tbody td"))[..6] == [
    "Electronics Sarang Regional Institute, Surat",
    "Borderline Cleared 3 of 4 years, 1 missing",
    "?",
    "10,627 in 2026 against Main OBC-NCL 9,860",
    "₹1,50,000",
    "705 km",
  ]

  // The seat closed at 10,181, 9,316, nothing, 9,861 and 10,627.
  bars = [1, 2, 4, 5].map(year => tab.attribute(css(".year:nth-child({year}) .bar"), "style"))
  expect bars == ["height: 13%;", "height: 15%;", "height: 10%;", "height: 17%;"]
  expect tab.attribute(css(".year.is-missed"), "aria-label")
    == "2023: missed. Main OBC-NCL rank 9,860, closed at 9,316"
  expect tab.attribute(css(".year.is-missing"), "aria-label") == "2024: no data"
}

test "a year with a near miss on one seat and no data for another is drawn as missing" {
  tab = open_tab("/")
  enter_student_with_a_near_miss_and_a_gap(tab)
  expect tab.texts(css("tbody td"))[1]
    == "Borderline All 5 years missing Close in 2026 on the seats with data."
  expect tab.texts(css("tbody .year")) == List<Text>.filled(5, "?")
  expect tab.attribute(css("tbody .year:last-child"), "aria-label")
    == "2026: no data for one seat, and just missed another"

  // Nothing gives a figure from the seat that was missed.
  expect tab.texts(css("tbody td"))[3] == "Missing"
  expect (tab.count(css("tbody .bar")), tab.count(css(".spread circle"))) == (0, 0)
}

test "an outlook that rests on one or two years is marked" {
  tab = open_tab("/")
  tab.type("Search", "basant mechanical")
  expect tab.texts(css(".thin")) == ["Thin record"]
  tab.type("Search", "jog electronics")
  expect tab.count(css("tbody tr")) == 1 and tab.count(css(".thin")) == 0
}

test "a change of filter goes back to the first page" {
  tab = open_tab("/")
  first = tab.texts(css("tbody tr"))[0]
  tab.click("Next page")
  expect tab.texts(css("tbody tr"))[0] != first
  tab.type("Distance limit", "2000")
  expect tab.texts(css("tbody tr"))[0] == first
}

test "the chart has a dot for each program with data, and follows the filters and the tab" {
  tab = open_tab("/")
  dots =
    ["likely", "borderline", "distant", "unknown"].map(name => tab.count(css(".spread .is-{name}")))
  expect dots == [137, 22, 72, 0] and tab.count(css(".spread .listed")) == 7
  tab.type("Distance limit", "300")
  tab.click(css(".group.is-distant"))
  expect (tab.count(css(".spread circle")), tab.count(css(".spread .dimmed"))) == (29, 20)
}

test "a dot stands where its program usually closes, and opens it" {
  tab = open_tab("/")
  tab.type("Search", "gujarat electronics")

  // This one closes about 1% after the rank on average, which is the first column on the left.
  expect tab.attribute(css(".spread circle"), "style") == "translate: 494.5px 90.5px;"
  expect tab.attribute(css(".spread text", text: "2×"), "x") == "300"
  expect tab.attribute(css(".spread text", text: "½"), "x") == "700"
  tab.click(css(".spread circle"))
  expect tab.is_visible(role(:dialog, "Electronics at Sarang Regional Institute"))
}

test "adding a program keeps the page that it was on" {
  tab = open_tab("/")
  tab.click("Next page")
  before = tab.texts(css("tbody .program"))
  add_first_program(tab)
  expect tab.texts(css("tbody .program")) == before
}

test "the bars' column is headed by their years" {
  expect open_tab("/").texts(css("thead th"))[2] == "2022 to 2026"
}

test "a header sorts by its figures" {
  tab = open_tab("/")
  tab.click("Distance")
  expect tab.texts(css("tbody td:nth-child(6)"))[..4] == ["0 km", "0 km", "0 km", "189 km"]
}

test "a student with only an Architecture rank is compared on that list alone" {
  tab = open_tab("/")
  tab.click("New student")
  tab.type("Architecture common rank", "1,000")
  expect counts(tab) == ["8", "6", "1", "1", "0"]
  expect tab.has_text(css(".finder > footer"), "281 programs aren't listed")
  row = `tr:has([aria-label="List Architecture at Amritavarshini School of Architecture"])`
  expect tab.texts(css("{row} td"))[1] == "Borderline Cleared 1 of 5 years"
  open_details(tab, "Architecture at Shivranjani School of Architecture")
  expect tab.texts(css("dialog .seat p"))[0]
    .starts_with("These are ranks on the Architecture common list, in the all-India quota.")
}

test "an outlook with none of the search's programs says so, and the chart keeps their dots" {
  tab = open_tab("/")
  tab.type("Search", "marwa civil")
  tab.click(css(".group.is-distant"))
  expect tab.is_visible("No programs here") and tab.is_visible("Try another outlook.")
  expect (tab.count(css(".spread circle")), tab.count(css(".spread .dimmed"))) == (1, 1)
}
