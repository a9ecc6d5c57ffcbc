// Steps and questions that several page tests share.
import test_tabs { BrowserTab, css }

pub fn open_list(tab: BrowserTab) { tab.click(css(".screens [role=tab]:nth-child(2)")) }

pub fn open_finder(tab: BrowserTab) { tab.click("Find programs") }

// The first word of each choice's college, in order.
pub fn listed(tab: BrowserTab) -> List<Text> {
  tab.texts(css(".choice-row .program small")).map(college => copy college.cut(' ').0)
}

pub fn verdicts(tab: BrowserTab) -> List<Text> { tab.texts(css(".replays strong")) }

pub fn remove_choice(tab: BrowserTab, number: Int) {
  tab.click(css(".choices > li:nth-child({number}) .remove"))
}

pub fn saved_names(tab: BrowserTab) -> List<Text> {
  tab.click("Students")
  names = tab.texts(css("dialog td .link"))
  tab.click("Close")
  names
}

pub fn open_saved(tab: BrowserTab, name: Str) {
  tab.click("Students")
  tab.click("Open {name}")
}

// Where the tab's open student is saved.
pub fn open_key(tab: BrowserTab) -> Text {
  id = tab.stored(:session, "open-student") else panic("a student is open")
  "students/{id.replace(`"`, "")}"
}

// AI and Data Science at Sarang opened in 2026. That year its PwD seat has no data, and its EWS PwD
// seat closed at 58, just short of this student's 59. The other two seats were far off.
pub fn enter_student_with_a_near_miss_and_a_gap(tab: BrowserTab) {
  tab.click("New student")
  tab.type("Home state", "ladakh")
  tab.click("EWS")
  tab.click("Disability (PwD)")
  tab.type("Main common rank", "19456")
  tab.type("Main EWS rank", "2773")
  tab.type("Main PwD rank", "512")
  tab.type("Main EWS PwD rank", "59")
  tab.type("Search", "sarang data")
}

// Chemical at Lalit is likely on two years. In the other three, its seats with data were missed.
pub fn enter_student_with_a_thin_backup(tab: BrowserTab) {
  tab.click("New student")
  tab.click("Disability (PwD)")
  tab.type("Main common rank", "60,000")
  tab.type("Main PwD rank", "900")
  for search in ["mechanical nand", "chemical lalit"] {
    tab.type("Search", search)
    tab.click(css("tbody .choice"))
  }

  open_list(tab)
}

pub fn copied_message(tab: BrowserTab) -> Text {
  tab.click("Copy as text")
  tab.copied() else panic("the list was copied")
}

// The message's line for each choice. They come after the student and the advice.
pub fn copied_choices(tab: BrowserTab) -> List<Text> {
  copied_message(tab).split_text("\n\n").list()[2].lines().map(line => copy line)
}

// A deleted student's toast has an Undo of its own.
pub fn undo_deletion(tab: BrowserTab) { tab.click(css(".toast button", text: "Undo")) }

// Each choice's subject and the first word of its college, such as "Civil at Marwa".
pub fn names(tab: BrowserTab) -> List<Text> {
  (subjects, colleges) = (tab.texts(css(".choice-row .program strong")), listed(tab))
  List.filled_by(subjects.size, at => "{subjects[at]} at {colleges[at]}")
}

// The first piece of advice, which is about the order.
pub fn order_advice(tab: BrowserTab) -> Text { tab.texts(css(".advice p > span"))[0] }

pub fn number_field(number: Int) -> Text { css(".choices > li:nth-child({number}) input") }

pub fn type_over(tab: BrowserTab, number: Int, typed: Str) {
  tab.type(number_field(number), typed)
  tab.press("enter")
}

// The first word of the college of each choice that says it's kept.
pub fn kept(tab: BrowserTab) -> List<Text> {
  tab.texts(css(".choice-row:has(.kept) .program small")).map(college => copy college.cut(' ').0)
}

// The label of each rank's field, in the form's order.
pub fn rank_fields(tab: BrowserTab) -> List<Text> {
  var fields = List<Text>()
  for exam in 2..=4 {
    ranks = "fieldset:nth-of-type({exam}) .rank"
    for number in 1..=tab.count(css(ranks)) {
      label = tab.attribute(css("{ranks}:nth-child({number}) input"), "aria-label")
      fields.push(label else panic("every field has a label"))
    }
  }

  fields
}
