// Two tabs enter, delete and restore students at random, while some of the saved files go bad, and
// now and then a tab gives way to a new one.
import random
import test_tabs { BrowserTab, open_tab, wait }
import ./steps { delete_student, open_key, saved_names, undo_deletion }

with test_tabs

type Step = enter | start_new | open_example | delete | undo | damage | new_tab

fn open_example(tab: BrowserTab) {
  tab.click("Students")
  tab.click(if tab.is_visible("Open the example") { "Open the example" } else { "Close" })
}

test "a student is only ever lost by being deleted" {
  set_time_limit(2m)
  var rng = random.new(each(0..6))
  var tabs = [open_tab("/"), open_tab("/")]
  var kept = List<Text>(), damaged = Map<Text, Text>(), deleted: (BrowserTab, Text)? = none
  for turn in 0..30 {
    at = rng.below(2)
    tab = tabs[at]
    name = tab.value("Name")

    // She mostly goes straight on to fill in a form that isn't anyone's yet.
    is_free = not kept.has(name)
    match if is_free and rng.chance(0.7) {
      Step.enter
    } else {
      Step.all[rng.below(Step.all.size)]
    } {
      :enter if is_free => {
        tab.type("Name", "Student {turn.zero_pad(2)}")
        kept.push(tab.value("Name"))
      }
      :start_new => tab.click("New student")
      :open_example => open_example(tab)
      :delete if not is_free and deleted is none => {
        delete_student(tab, name)
        kept.retain(other => other != name)
        deleted = (tab, name)
      }
      :undo => if deleted.take() is some((deleter, restored)) {
        undo_deletion(deleter)
        kept.push(restored)
      }
      :damage if not is_free => {
        key = open_key(tab)
        damaged[key] = "What's left of {name}"
        tab.store_file(key, "What's left of {name}".bytes)
        kept.retain(other => other != name)
      }
      // She types the next family straight in, without looking at what's there.
      :new_tab => {
        if deleted is some((deleter, _)) and deleter == tab { deleted = none }
        tab.close()
        tabs[at] = open_tab("/")
        tabs[at].type("Name", "Student {turn.zero_pad(2)}")
        kept.push("Student {turn.zero_pad(2)}")
      }
      else => continue
    }

    wait(200ms)
    expect saved_names(tabs[at]).sorted() == kept.sorted()
    expect damaged.all((key, text) => tabs[at].stored_file(key)?.text() == text)
  }
}
