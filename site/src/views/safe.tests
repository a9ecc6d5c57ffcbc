// Which programs say "Safe", and the advice about having none.
import test_tabs { BrowserTab, css, open_tab }
import ./steps {
  close_details, copied_choices, find_and_add, likely_count, open_details, open_list, order_advice,
  outlooks, remove_choice,
}

with test_tabs

const reassurance = "A seat in all five years. Past cutoffs are a guide, and not a promise."
const warning = "A seat in all five years. But no choice is safe. Add one to fall back on."

// The second piece of advice, if it has this tone.
fn seat_advice(tab: BrowserTab, tone: Str) -> Text? {
  tab.texts(css(".advice p:nth-child(2).{tone}")).first()
}

// The badges of the programs that this search finds.
fn badges(tab: BrowserTab, search: Str) -> List<Text> {
  tab.type("Search", search)
  tab.texts(css("tbody :is(.outlook, .thin)"))
}

test "a safe choice says so in the finder, its details, its row, the message and on paper" {
  tab = open_tab("/")
  for title in ["Mechanical at Marwa Regional Institute", "Computer Science at Des State College"] {
    expect badges(tab, title) == ["Safe"]
    open_details(tab, title)
    expect tab.texts(css("dialog .outlook")) == ["Safe"]
    close_details(tab)
  }

  open_list(tab)
  said: List<Text> = [
    "Distant", "Borderline", "Borderline", "Borderline", "Safe", "Borderline", "Safe",
  ]
  expect outlooks(tab) == said
  expect order_advice(tab).starts_with("Check the order. Choice 6 is below a likely choice")
  expect seat_advice(tab, "success") == reassurance
  expect copied_choices(tab)[4]
    .starts_with("5. Mechanical at Marwa Regional Institute: Safe. Cleared 5 of 5 years.")

  tab.set_printing(true)
  expect outlooks(tab) == said
  expect tab.texts(css(".choice-row .safe")) == ["Safe", "Safe"]
}

test "safe programs are under the Likely tab and in its count, even with a year missing" {
  tab = open_tab("/")
  tab.click(css(".group.is-likely"))
  expect likely_count(tab) == "137"
  expect badges(tab, "jaipur") == ["Safe", "Safe", "Safe"]
  expect likely_count(tab) == "3"
  expect tab.texts(css("tbody .program strong")).sorted() == ["Civil", "Mechanical", "Metallurgy"]
  expect badges(tab, "jaipur metallurgy") == ["Safe"]
  expect tab.attribute(css(".year.is-missing"), "aria-label") == "2025: no data"
}

// It closed at 11,265 in 2025 and 11,317 in 2026, against 9,860.
test "a program that was cleared every year, but sometimes narrowly, is only likely" {
  tab = open_tab("/")
  expect badges(tab, "bihag electronics") == ["Likely"]
  expect tab.is_visible("Cleared 5 of 5 years") and tab.count(css("tbody .safe")) == 0
}

// Its narrowest year closed at 12,834.
test "one place in the ranks can be the difference between safe and likely" {
  tab = open_tab("/")
  tab.type("Main OBC-NCL rank", "10695")
  expect badges(tab, "saveri civil") == ["Safe"]
  tab.type("Main OBC-NCL rank", "10696")
  expect badges(tab, "saveri civil") == ["Likely"]
}

test "three years can make a program safe, and a thin record can't" {
  tab = open_tab("/")
  expect badges(tab, "kedar mechanical") == ["Safe"]
  expect tab.is_visible("Cleared 3 of 3 years, 2 missing")
  expect badges(tab, "basant mechanical") == ["Likely", "Thin record"]
}

// One of her seats there has no data for 2022, and the other four years have plenty of room.
test "a better rank that just clears a missing year doesn't turn safe into likely" {
  tab = open_tab("/")
  for (rank, badge, is_missed) in [
    (7600, "Likely", true), (7500, "Likely", false), (6000, "Safe", false),
  ] {
    tab.type("Main OBC-NCL rank", "{rank}")
    expect badges(tab, "kambhoji civil") == [badge]
    expect tab.count(css("tbody .uncounted")) == if is_missed { 1 } else { 0 }
  }
}

test "a list with a seat in every year is a warning until one of its choices is safe" {
  tab = open_tab("/")
  open_list(tab)
  remove_choice(tab, 7)
  expect seat_advice(tab, "success") == reassurance
  remove_choice(tab, 5)
  expect seat_advice(tab, "warning") == warning
  tab.set_printing(true)
  expect seat_advice(tab, "warning") == warning
  tab.set_printing(false)

  find_and_add(tab, "Electronics at Bihag Regional Institute")
  expect seat_advice(tab, "warning") == warning
  find_and_add(tab, "Civil at Marwa Regional Institute")
  expect seat_advice(tab, "success") == reassurance
}

test "the advice on a year with no seat, or one that isn't known, says nothing of a safe choice" {
  tab = open_tab("/")
  open_list(tab)
  for _ in 3..=7 { remove_choice(tab, 3) }
  expect seat_advice(tab, "danger")
    == "No seat in 2022, 2023 and 2024. Add a likely program at the end, to fall back on."
  expect not tab.has_text(css(".advice"), "safe")

  find_and_add(tab, "Electronics at Jog Regional Institute")
  expect seat_advice(tab, "warning")
    == "Not known for 2024. Add a likely program that has all five years of data."
}
