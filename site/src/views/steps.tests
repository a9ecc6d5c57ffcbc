// Steps and questions that several page tests share. A step that two files need belongs here.
import test_tabs { BrowserTab, css, open_tab, wait }

// The page as a whole.

pub fn open_list(tab: BrowserTab) { tab.click(css(".screens [role=tab]:nth-child(2)")) }

pub fn open_finder(tab: BrowserTab) { tab.click("Find programs") }

// The wait lets the latest change be saved.
pub fn wait_and_reload(tab: BrowserTab) {
  wait(1s)
  tab.reload()
}

// The warnings that head both screens.
pub fn student_warnings(tab: BrowserTab) -> List<Text> { tab.texts(css(".student-warning")) }

// The number of choices, and then how many there are to check, if any.
pub fn list_badges(tab: BrowserTab) -> List<Text> { tab.texts(css(".screens .badge")) }

// Students.

// The label of each rank's field, in the form's order.
pub fn rank_fields(tab: BrowserTab) -> List<Text> {
  var fields = List<Text>()
  for exam in 2..=4 {
    ranks = "fieldset:nth-of-type({exam}) .rank"
    for number in 1..=tab.count(css(ranks)) {
      label = tab.attribute(css("{ranks}:nth-child({number}) input"), "aria-label")
      fields.push(label else panic("every field has a label"))
    }
  }

  fields
}

pub fn saved_names(tab: BrowserTab) -> List<Text> {
  tab.click("Students")
  names = tab.texts(css("dialog td .link"))
  tab.click("Close")
  names
}

pub fn open_saved(tab: BrowserTab, name: Str) {
  tab.click("Students")
  tab.click("Open {name}")
}

// The wait lets another tab finish saving the student.
pub fn open_in_new_tab(name: Str) -> BrowserTab {
  wait(1s)
  tab = open_tab("/")
  open_saved(tab, name)
  tab
}

pub fn delete_student(tab: BrowserTab, name: Str) {
  tab.click("Students")
  tab.click("Delete {name}")
  tab.click("Close")
}

// A deleted student's toast has an Undo of its own.
pub fn undo_deletion(tab: BrowserTab) { tab.click(css(".toast button", text: "Undo")) }

// Where the tab's open student is saved.
pub fn open_key(tab: BrowserTab) -> Text {
  id = tab.stored(:session, "open-student") else panic("a student is open")
  "students/{id.replace(`"`, "")}"
}

// The finder.

// All programs, and then likely, borderline, distant and no data.
pub fn counts(tab: BrowserTab) -> List<Text> { tab.texts(css(".group b")) }

pub fn likely_count(tab: BrowserTab) -> Text {
  [count] = tab.texts(css(".group.is-likely b")) else panic("there's one Likely tab")
  count
}

// Its row has to be in the table already.
pub fn add_program(tab: BrowserTab, title: Str) { tab.click("List {title}") }

pub fn add_first_program(tab: BrowserTab) { tab.click(css("tbody tr:first-child .choice")) }

// From either screen. It ends on the preference list.
pub fn find_and_add(tab: BrowserTab, title: Str) {
  open_finder(tab)
  tab.type("Search", title)
  add_program(tab, title)
  open_list(tab)
}

pub fn open_details(tab: BrowserTab, title: Str) { tab.click("Cutoffs for {title}") }

pub fn close_details(tab: BrowserTab) { tab.click(css("dialog [aria-label=Close]")) }

// The preference list.

// The first word of each choice's college, in order.
pub fn listed(tab: BrowserTab) -> List<Text> {
  tab.texts(css(".choice-row .program small")).map(college => copy college.cut(' ').0)
}

// Each choice's subject and the first word of its college, such as "Civil at Marwa".
pub fn names(tab: BrowserTab) -> List<Text> {
  (subjects, colleges) = (tab.texts(css(".choice-row .program strong")), listed(tab))
  List.filled_by(subjects.size, at => "{subjects[at]} at {colleges[at]}")
}

// The first word of the college of each choice that says it's kept.
pub fn kept(tab: BrowserTab) -> List<Text> {
  tab.texts(css(".choice-row:has(.kept) .program small")).map(college => copy college.cut(' ').0)
}

pub fn outlooks(tab: BrowserTab) -> List<Text> { tab.texts(css(".choice-row .outlook")) }

pub fn verdicts(tab: BrowserTab) -> List<Text> { tab.texts(css(".replays strong")) }

// The first sentence of the advice on order, and that of the advice on seats.
pub fn headlines(tab: BrowserTab) -> List<Text> { tab.texts(css(".advice b")) }

// All of the advice on order, with its button if that shows.
pub fn order_advice(tab: BrowserTab) -> Text { tab.texts(css(".advice p"))[0] }

// What a choice is dragged by, or picked up by with the keyboard.
pub fn handle(number: Int) -> Text { css(".choices > li:nth-child({number}) > button") }

pub fn number_field(number: Int) -> Text { css(".choices > li:nth-child({number}) input") }

pub fn type_over(tab: BrowserTab, number: Int, typed: Str) {
  tab.type(number_field(number), typed)
  tab.press("enter")
}

pub fn remove_choice(tab: BrowserTab, number: Int) {
  tab.click(css(".choices > li:nth-child({number}) .remove"))
}

// The copied message.

pub fn copied_message(tab: BrowserTab) -> Text {
  tab.click("Copy as text")
  tab.copied() else panic("the list was copied")
}

pub fn copied_lines(tab: BrowserTab) -> List<Text> {
  copied_message(tab).lines().map(line => copy line)
}

// The message's line for each choice. They come after the student and the advice.
pub fn copied_choices(tab: BrowserTab) -> List<Text> {
  copied_message(tab).split_text("\n\n").list()[2].lines().map(line => copy line)
}

// Students and lists that several tests start from.

// AI and Data Science at Sarang opened in 2026. That year its PwD seat has no data, and its EWS PwD
// seat closed at 58, just short of this student's 59. The other two seats were far off.
pub fn enter_student_with_a_near_miss_and_a_gap(tab: BrowserTab) {
  tab.click("New student")
  tab.type("Home state", "ladakh")
  tab.click("EWS")
  tab.click("Disability (PwD)")
  tab.type("Main common rank", "19456")
  tab.type("Main EWS rank", "2773")
  tab.type("Main PwD rank", "512")
  tab.type("Main EWS PwD rank", "59")
  tab.type("Search", "sarang data")
}

// Chemical at Lalit is likely on two years. In the other three, its seats with data were missed.
pub fn enter_student_with_a_thin_backup(tab: BrowserTab) {
  tab.click("New student")
  tab.click("Disability (PwD)")
  tab.type("Main common rank", "60,000")
  tab.type("Main PwD rank", "900")
  for search in ["mechanical nand", "chemical lalit"] {
    tab.type("Search", search)
    tab.click(css("tbody .choice"))
  }

  open_list(tab)
}

// None of the three is likely for the example. It ends on the preference list.
pub fn add_three_at_bhairavi(tab: BrowserTab) {
  open_finder(tab)
  tab.type("Search", "bhairavi")
  for subject in ["Computer Science", "Electrical", "Mechanical"] {
    add_program(tab, "{subject} at Bhairavi Institute of Technology")
  }

  open_list(tab)
}

// This gives the example about 30 choices. It ends on the preference list.
pub fn add_all_nearby(tab: BrowserTab) {
  tab.type("Distance limit", "300")
  tab.click(css(".all button:first-child"))
  open_list(tab)
}
