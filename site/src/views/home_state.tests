// A home state that nobody has chosen or confirmed.
import random
import test_tabs { BrowserTab, css, open_tab, wait }
import ../rules/states { State }
import ./steps {
  add_first_program, copied_lines, copied_message, delete_student, kept, listed, names, open_key,
  open_list, open_saved, outlooks, remove_choice, wait_and_reload,
}

with test_tabs

const warning = "Home state not confirmed: Bihar."

// Gunkali admits only from Bihar, where the student before this one was from.
fn overlook_the_state() -> BrowserTab {
  tab = open_tab("/")
  tab.click("New student")
  tab.type("Home state", "bihar")
  expect not is_in_doubt(tab)
  tab.click("New student")
  tab.type("Main common rank", "60,000")
  tab.type("Search", "gunkali computer")
  tab.click(css("tbody .choice"))
  tab
}

fn is_in_doubt(tab: BrowserTab) -> Bool { tab.screen().lower_ascii().contains("not confirmed") }

fn reload_on_the_list(tab: BrowserTab) {
  wait_and_reload(tab)
  open_list(tab)
}

test "a home state that nobody chose is warned of on both screens, on paper and in the message" {
  tab = overlook_the_state()
  if each(false, true) { wait_and_reload(tab) }
  expect tab.is_visible(warning) and tab.texts(css(".not-confirmed small")) == ["Not confirmed."]
  open_list(tab)
  expect tab.is_visible(warning) and outlooks(tab) == ["Safe"]
  expect copied_lines(tab)[1..4] == ["Ranks: Main common 60,000", warning, ""]
  tab.set_printing(true)
  expect tab.is_visible(warning)
}

test "Confirm ends the warning for good, and changes nothing else" {
  tab = overlook_the_state()
  tab.type("Lives near", "delhi")
  open_list(tab)
  (message, list) = (copied_message(tab), tab.texts(css(".shortlist")))
  tab.click("Confirm")
  expect not is_in_doubt(tab) and tab.is_focused("Home state")
  reload_on_the_list(tab)
  expect not is_in_doubt(tab) and not tab.is_visible("Confirm")
  expect tab.texts(css(".shortlist")) == list
  expect copied_message(tab) == message.replace("{warning}\n", "")
}

test "choosing another state ends the warning too" {
  tab = overlook_the_state()
  tab.type("Home state", "rajasthan")
  expect not is_in_doubt(tab)
  reload_on_the_list(tab)
  expect not is_in_doubt(tab) and tab.has_text(css(".note"), "There's no seat to compare here.")
}

test "the example's state is confirmed, before and after a change to its list" {
  tab = open_tab("/")
  expect not is_in_doubt(tab)
  open_list(tab)
  remove_choice(tab, 1)
  reload_on_the_list(tab)
  expect not is_in_doubt(tab) and listed(tab).size == 6
}

test "a student who was saved before states were confirmed opens as they were, with no warning" {
  saved = `{"id":"a","changed":"2027-01-08T09:00:00Z","name":"Arjun","student":{"home_state":"bihar","category":"open","is_female":false,"is_pwd":false,"ranks":[[{"exam":"main","category":"open","is_pwd":false},31240]]},"town":"patna","filters":{"search":"","subjects":[]},"preferences":{"choices":[{"college":"bihag","subject":"civil"},{"college":"bihag","subject":"computer_science"}],"keeps":[[{"college":"bihag","subject":"computer_science"},[{"college":"bihag","subject":"civil"}]]]}}`

  tab = open_tab("/")
  tab.store_file("students/a", saved.bytes)
  tab.reload()
  open_saved(tab, "Arjun")
  open_list(tab)
  expect tab.value("Home state") == "bihar" and tab.value("Main common rank") == "31,240"
  expect names(tab) == ["Civil at Bihag", "Computer Science at Bihag"]
  expect kept(tab) == ["Bihag"] and not is_in_doubt(tab)
}

// Each way in which the page comes to show a blank form.
type Start = new_student | new_tab | deleted | deleted_elsewhere | damaged

fn start_afresh(tab: BrowserTab, start: Start) -> BrowserTab {
  match start {
    :new_student => tab.click("New student")
    :new_tab => return open_tab("/")
    :deleted => delete_student(tab, "Asha")
    :deleted_elsewhere => tab.store_file(open_key(tab), none)
    :damaged => tab.store_file(open_key(tab), "What's left of Asha".bytes)
  }

  wait(1s)
  tab
}

type Step = name | town | category | rank | choice | reload | reopen

fn take_step(tab: BrowserTab, step: Step) {
  match step {
    :name => tab.type("Name", "Bharat")
    :town => tab.type("Lives near", "delhi")
    :category => tab.click("SC")
    :rank => tab.type("Main common rank", "98.7")
    :choice => {
      tab.type("Architecture common rank", "500")
      add_first_program(tab)
    }
    :reload => wait_and_reload(tab)
    :reopen => {
      tab.type("Name", "Bharat")
      tab.click("New student")
      open_saved(tab, "Bharat")
    }
  }
}

test "however a student began, their state is in doubt just until it's chosen or confirmed" {
  set_time_limit(2m)
  start = Start.all[each(0..Start.all.size)]
  first = open_tab("/")
  first.click("New student")
  first.type("Name", "Asha")
  first.type("Home state", "bihar")
  wait(1s)
  tab = start_afresh(first, start)
  expect tab.value("Name") == ""

  var rng = random.new(Int(start)), order: List<Step> = Step.all[..]
  for is_settled in [false, true] {
    if is_settled and Int(start) % 2 == 0 { tab.click("Confirm") }
    if is_settled and Int(start) % 2 == 1 { tab.type("Home state", "goa") }
    rng.shuffle(edit order)
    for step in order {
      take_step(tab, step)
      state = State.from_name(tab.value("Home state")) else panic("the field has a state")
      expect tab.is_visible("Home state not confirmed: {state.label}.") == not is_settled
      expect is_in_doubt(tab) == not is_settled and tab.is_visible("Confirm") == not is_settled
    }
  }
}
