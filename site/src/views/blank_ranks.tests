// The "Not entered" warning, and when it isn't given.
import test_tabs { css, open_tab }
import ./steps {
  add_first_program, copied_lines, likely_count, open_finder, open_list, remove_choice,
  student_warnings, verdicts,
}

with test_tabs

test "a forgotten rank is named on both screens, on paper and in the message, until it's entered" {
  warning = "Not entered: Main SC rank. Those seats aren't counted."
  tab = open_tab("/")
  tab.click("New student")
  tab.click("Confirm")
  tab.click("SC")
  tab.type("Main common rank", "90000")
  expect likely_count(tab) == "18" and tab.is_visible(warning)
  open_list(tab)
  expect tab.is_visible("No choices yet") and tab.is_visible(warning)

  open_finder(tab)
  add_first_program(tab)
  open_list(tab)
  expect tab.is_visible(warning)
  expect copied_lines(tab)[1..4] == ["Ranks: Main common 90,000", warning, ""]
  tab.set_printing(true)
  expect tab.is_visible(warning)
  tab.set_printing(false)

  open_finder(tab)
  tab.type("Main SC rank", "3500")
  expect likely_count(tab) == "85" and not tab.screen().contains("Not entered")
}

// The example keeps her OBC-NCL ranks on changing category, and they mustn't count as entered.
test "every mix of entered ranks is warned of alike, in the form, on the screen and in the message" {
  set_time_limit(2m)
  fields: List<Text> = ["Main common rank", "Main ST rank", "Main PwD rank", "Main ST PwD rank"]
  tab = open_tab("/")
  for button in ["ST", "Disability (PwD)"] { tab.click(button) }
  tab.type("Advanced common rank", "")
  open_list(tab)

  // Changing one field at a time, this goes through all 16 mixes.
  var is_entered = [true, false, false, false], is_unreadable = [false; 4]
  for step, at in [0, 1, 0, 2, 0, 1, 0, 3, 0, 1, 0, 2, 0, 1, 0, 3] {
    is_entered[at] = not is_entered[at]
    is_unreadable[at] = not is_entered[at] and step % 3 == 0
    tab.type(
      fields[at],
      if is_entered[at] { "500" } else if is_unreadable[at] { "98.7" } else { "" },
    )

    var blank = List<Text>(), expected = List<Text>()
    for other, field in fields {
      is_due = is_entered.has(true) and not is_entered[other]
      expect tab.is_visible(css(`.not-entered [aria-label="` + field + `"]`)) == is_due
      if is_due { blank.push(field) }
      if is_unreadable[other] {
        expected.push("{field} can't be read. Those seats aren't counted.")
      }
    }

    if not blank.is_empty() {
      expected.push("Not entered: {blank.join(", ")}. Those seats aren't counted.")
    }

    shown = student_warnings(tab)
    expect shown.map(said => said.replace(" and ", ", ")) == expected
    expect copied_lines(tab)[2..3 + shown.size] == shown + [""]
  }
}

test "the blank ranks of several exams share a sentence, in the form's order" {
  tab = open_tab("/")
  tab.type("Architecture OBC-NCL rank", "40")
  tab.type("Advanced OBC-NCL rank", "")
  tab.type("Main common rank", "")
  expect student_warnings(tab) == [
    "Not entered: Main common rank, Advanced OBC-NCL rank and Architecture common rank. Those seats aren't counted.",
  ]
  expect tab.texts(css(".not-entered small")) == List<Text>.filled(3, "Not entered.")
}

test "an exam with no ranks at all isn't warned of, and only its choice's row says why" {
  tab = open_tab("/")
  open_list(tab)
  for _ in 3..=7 { remove_choice(tab, 3) }
  for list in ["common", "OBC-NCL"] { tab.type("Advanced {list} rank", "") }
  expect verdicts(tab) == List<Text>.filled(5, "No seat")
  expect not tab.screen().contains("Not entered")
  expect tab.texts(css("li:nth-child(2) .note")) == [
    "There's no seat to compare here. It needs a rank that isn't entered, or another home state.",
  ]
}
