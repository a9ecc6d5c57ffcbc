// What the page says about a list, its choices and their programs. Each sentence here is the same
// on the screen, on paper and in the message.
import ../listing { Listing, Uncounted }
import ../review { Note, Review }
import ../rules/flags { Flag }
import ./words

// A piece of advice about the list as a whole.
pub data Point { tone: Literal, title: Text, detail: Text }

pub fn order_advice(review: Review) -> Point {
  match review.order() {
    :holds_up => Point {
      tone: "success",
      title: "The order holds up.",
      detail: "No borderline or distant choice is below a likely one.",
    }
    :check_order(named) => Point {
      tone: "warning",
      title: "Check the order.",
      detail: if named.size == 1 {
        "Choice {words.ranges(named)} is below a likely choice, but isn't likely itself."
      } else {
        "Choices {words.ranges(named)} are below a likely choice, but aren't likely themselves."
      },
    }
    :check_backups(named) => {
      flagged = if named.size == 1 {
        "Choice {words.ranges(named)} is flagged. It"
      } else {
        "Choices {words.ranges(named)} are flagged. Each"
      }

      Point {
        tone: "warning",
        title: "Check the backups.",
        detail: "{flagged} belongs there only if the student wants it less than those above it.",
      }
    }
  }
}

pub fn seat_advice(review: Review) -> Point {
  (without_seat, unknown) = (review.years_with(:no_offer), review.years_with(:unknown))
  if not without_seat.is_empty() {
    Point {
      tone: "danger",
      title: "No seat in {words.series(without_seat)}.",
      detail: "Add a likely program at the end, to fall back on.",
    }
  } else if not unknown.is_empty() {
    Point {
      tone: "warning",
      title: "Not known for {words.series(unknown)}.",
      detail: "Add a likely program that has all five years of data.",
    }
  } else if not review.has_safe_choice() {
    Point {
      tone: "warning",
      title: "A seat in all five years.",
      detail: "But no choice is safe. Add one to fall back on.",
    }
  } else {
    Point {
      tone: "success",
      title: "A seat in all five years.",
      detail: "Past cutoffs are a guide, and not a promise.",
    }
  }
}

pub const kept_note = "Kept here on purpose."

// `listing` is that of the choice which has the note.
pub fn explain(note: Note, listing: Listing) -> Text {
  match note {
    :no_seat =>
      "There's no seat to compare here. It needs a rank that isn't entered, or another home state."
    :flag(flag) if listing.is_good_backup() => "{explain_flag(flag)} It's still a good backup."
    :flag(flag) => explain_flag(flag)
  }
}

fn explain_flag(flag: Flag) -> Text {
  match flag {
    :behind(blocker) => "Choice {blocker + 1} was cleared in all five years, so this would never have been the final seat."
    :behind_several =>
      "Each year a higher choice was cleared, so this would never have been the final seat."
    :perhaps_behind(blocker) => "Choice {blocker + 1} was cleared in every year that isn't missing. The missing years leave this open."
  }
}

// Such as "Missed in 2023 and 2026 on the seats with data.", with a sentence for each kind of year.
pub fn misses(uncounted: Uncounted) -> List<Text> {
  var sentences = List<Text>()
  for (word, years) in [("Missed", uncounted.missed), ("Close", uncounted.close)] {
    if not years.is_empty() {
      sentences.push("{word} in {words.series(years)} on the seats with data.")
    }
  }

  sentences
}

expect misses(Uncounted { missed: [2023, 2024, 2025], close: [2022] }) == [
  "Missed in 2023, 2024 and 2025 on the seats with data.",
  "Close in 2022 on the seats with data.",
]
