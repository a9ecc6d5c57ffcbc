// The family's visit in README.md. If an answer here has to change, so does that.
import test_tabs { css, open_tab }
import ./steps {
  add_program, copied_message, counts, open_list, order_advice, student_warnings, verdicts,
}

test "one family's visit goes from New student to the message as README.md says" with test_tabs {
  tab = open_tab("/")
  tab.click("New student")
  expect student_warnings(tab) == ["Home state not confirmed: Rajasthan."]
  tab.type("Name", "Arjun")
  tab.type("Home state", "gujarat")
  tab.click("EWS")
  expect tab.value("Lives near") == "ahmedabad" and student_warnings(tab).is_empty()

  tab.type("Main common rank", "24,000")
  expect student_warnings(tab) == ["Not entered: Main EWS rank. Those seats aren't counted."]
  tab.type("Main EWS rank", "3,500")
  expect counts(tab) == ["159", "91", "18", "47", "3"] and student_warnings(tab).is_empty()

  tab.type("Search", "surat")
  expect counts(tab)[0] == "6"
  expect tab.texts(css("tbody td:nth-child(2)"))[..4]
    == List<Text>.filled(3, "Safe Cleared 5 of 5 years")
      + ["Borderline Cleared 3 of 4 years, 1 missing"]
  for subject in ["Mechanical", "Electronics", "Civil"] {
    add_program(tab, "{subject} at Sarang Regional Institute")
  }

  open_list(tab)
  expect verdicts(tab) == List<Text>.filled(5, "Choice 1")
  expect order_advice(tab)
    == "Check the order. Choice 2 is below a likely choice, but isn't likely itself. Fix the order"

  tab.click("Fix the order")
  expect tab.is_visible("Moved 1 choice. The replayed seat changes in 2022, 2025 and 2026.")
  expect verdicts(tab) == ["Choice 1", "Choice 2", "Choice 2 or higher", "Choice 1", "Choice 1"]

  expect copied_message(tab) == """
    Preference list for Arjun (Gujarat, EWS)
    Ranks: Main common 24,000; Main EWS 3,500

    Check the backups. Choice 3 is flagged. It belongs there only if the student wants it less than those above it.
    A seat in all five years. Past cutoffs are a guide, and not a promise.

    1. Electronics at Sarang Regional Institute: Borderline. Cleared 3 of 4 years, 1 missing.
    2. Mechanical at Sarang Regional Institute: Safe. Cleared 5 of 5 years.
    3. Civil at Sarang Regional Institute: Safe. Cleared 5 of 5 years. Choice 2 was cleared in all five years, so this would never have been the final seat. It's still a good backup.

    These colleges and cutoffs are made up. Past cutoffs are a guide, and not a promise.
    """
  expect tab.is_visible("Copied the list.")
}
