import test_tabs { BrowserTab, css, open_tab, wait }
import ./steps {
  add_first_program, add_program, delete_student, list_badges, listed, open_in_new_tab, open_key,
  open_list, remove_choice, saved_names, undo_deletion, wait_and_reload,
}

with test_tabs

fn enter_arjun(tab: BrowserTab) {
  tab.click("New student")
  tab.type("Name", "Arjun")
  tab.type("Main common rank", "4200")
}

test "a new student has nothing of the last one's but the town" {
  tab = open_tab("/")
  tab.type("Home state", "bihar")
  tab.type("Search", "civil")
  tab.type("Main common rank", "oops")
  open_list(tab)
  tab.click("New student")
  expect tab.is_focused("Name") and tab.is_visible("Enter a rank to begin")
  expect tab.value("Main common rank") == "" and not tab.is_checked("Female")
  expect tab.value("Home state") == "bihar" and list_badges(tab) == ["0"]
  tab.type("Main common rank", "4200")
  expect tab.value("Search") == ""
}

test "a student's ranks, filters and list outlast a reload" {
  tab = open_tab("/")
  enter_arjun(tab)
  tab.type("Search", "marwa civil")
  add_program(tab, "Civil at Marwa Regional Institute")
  wait_and_reload(tab)
  expect tab.value("Main common rank") == "4,200" and tab.value("Search") == "marwa civil"
  open_list(tab)
  expect listed(tab) == ["Marwa"]
}

test "an earlier student can be found and opened, and blank forms aren't kept" {
  tab = open_tab("/")
  enter_arjun(tab)
  wait(1m)
  tab.click("New student")
  tab.type("Name", "Zoya")
  for _ in 1..=2 { tab.click("New student") }
  expect saved_names(tab) == ["Zoya", "Arjun"]
  tab.click("Students")
  tab.type("Find a student", "arj")
  expect tab.texts(css("dialog td"))[..4] == ["Arjun", "Rajasthan", "Main common 4,200", "0"]
  tab.click("Open Arjun")
  expect tab.value("Main common rank") == "4,200"
}

test "deleting the open student clears the form, and can be undone" {
  tab = open_tab("/")
  enter_arjun(tab)
  delete_student(tab, "Arjun")
  expect tab.value("Name") == "" and saved_names(tab).is_empty()
  undo_deletion(tab)
  expect saved_names(tab) == ["Arjun"]
}

test "undoing a deletion keeps a student who has since been typed over the example" {
  tab = open_tab("/")
  tab.type("Name", "Arjun")
  delete_student(tab, "Arjun")
  tab.click("Students")
  tab.click("Open the example")
  tab.type("Name", "Zoya")
  undo_deletion(tab)
  expect saved_names(tab).sorted() == ["Arjun", "Zoya"] and tab.value("Name") == "Zoya"
}

test "undoing a deletion keeps a student whom another tab has since entered on the cleared form" {
  first = open_tab("/")
  enter_arjun(first)
  second = open_in_new_tab("Arjun")
  delete_student(first, "Arjun")
  wait(1s)
  second.type("Name", "Zoya")
  wait(1s)
  undo_deletion(first)
  wait(1s)
  expect saved_names(first).sorted() == ["Arjun", "Zoya"] and second.value("Name") == "Zoya"
}

test "a saved student who can't be read is pointed out, and isn't written over" {
  tab = open_tab("/")
  enter_arjun(tab)
  wait(1s)
  (key, opened) = (open_key(tab), tab.stored(:session, "open-student"))
  damaged = (tab.stored_file(key)?.text() else "").replace("rajasthan", "a_newer_state")
  tab.store_file(key, damaged.bytes)

  // The page heard that write and moved on, so this makes it load with Arjun still open.
  tab.store(:session, "open-student", opened, is_heard: false)
  tab.reload()
  tab.type("Name", "Zoya")
  wait(1s)
  expect tab.stored_file(key)?.text() == damaged and saved_names(tab) == ["Zoya"]
  expect tab.is_visible("That student's file can't be read, so this is a new one.")
  tab.click("Students")
  expect tab.texts(css("dialog .alert"))
    == ["This list leaves out 1 saved student that can't be read. Nothing has been deleted."]
}

test "one student's removed choice can't be put on the next one's list" {
  tab = open_tab("/")
  open_list(tab)
  remove_choice(tab, 1)
  expect tab.is_enabled("Undo")
  tab.click("New student")
  expect tab.is_disabled("Undo")

  // Nor does it come up behind one of the next student's own.
  tab.type("Main common rank", "4200")
  tab.type("Search", "marwa civil")
  for _ in 1..=2 { tab.click("List Civil at Marwa Regional Institute") }
  for _ in 1..=2 { tab.click("Undo") }
  expect tab.is_disabled("Undo") and list_badges(tab) == ["0"]
}

test "two tabs can each work on their own student" {
  first = open_tab("/")
  enter_arjun(first)
  second = open_in_new_tab("Arjun")
  expect second.value("Name") == "Arjun"
  second.click("New student")
  second.type("Name", "Zoya")
  first.type("Main common rank", "4300")
  second.type("Main common rank", "77")
  wait(1s)
  expect (first.value("Name"), second.value("Name")) == ("Arjun", "Zoya")
  second.click("Students")
  expect second.texts(css("dialog td:nth-child(3)")).sorted()
    == ["Main common 4,300", "Main common 77"]
}

test "a form that's still blank has the same state and town after a reload" {
  tab = open_tab("/")
  tab.type("Home state", "bihar")
  tab.click("New student")
  wait_and_reload(tab)
  expect (tab.value("Home state"), tab.value("Lives near")) == ("bihar", "patna")
}

test "a new tab opens on a blank student once one is saved, and a reload stays on its own" {
  first = open_tab("/")
  first.click("New student")
  first.type("Name", "Asha")
  first.type("Main common rank", "30,000")
  add_first_program(first)
  wait(1s)

  second = open_tab("/")
  expect second.value("Name") == "" and second.value("Main common rank") == ""
  expect list_badges(second) == ["0"] and saved_names(second) == ["Asha"]
  second.type("Name", "Bharat")
  second.type("Main common rank", "90,000")
  wait(1s)
  for tab in [first, second] { tab.reload() }
  expect second.value("Name") == "Bharat" and second.value("Main common rank") == "90,000"
  expect list_badges(second) == ["0"] and saved_names(second) == ["Bharat", "Asha"]
  expect first.value("Name") == "Asha" and first.value("Main common rank") == "30,000"
  expect list_badges(first) == ["1"]
}

test "a new tab opens on the example only while no student is saved, even over the example" {
  first = open_tab("/")
  expect open_tab("/").value("Name") == "Meera (example)"
  first.type("Name", "Asha")
  first.type("Home state", "bihar")
  wait(1s)
  second = open_tab("/")
  expect second.value("Name") == "" and second.value("Home state") == "bihar"

  delete_student(second, "Asha")
  wait(1s)
  expect open_tab("/").value("Name") == "Meera (example)"

  // One who can't be read is still saved.
  first.store_file("students/zoya", "What's left of Zoya".bytes)
  wait(1s)
  expect open_tab("/").value("Name") == ""
}

test "a student is listed as soon as anything is entered, even with no rank that can be read" {
  tab = open_tab("/")
  tab.click("Students")
  expect tab.is_visible("A student is saved as soon as you enter anything.")
  tab.click("Close")
  tab.click("New student")
  tab.type("Name", "Zoya")
  tab.type("Main common rank", "98.7")
  tab.click("Students")
  expect tab.texts(css("dialog td"))[..4] == ["Zoya", "Rajasthan", "None yet", "0"]
}
