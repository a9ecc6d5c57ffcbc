// What a family is looking for.
import text_search
import unicode
import ./catalog/programs { Subject }
import ./listing { Listing }
import ./rules/seats

// An empty list of subjects allows them all, and so does a limit that's none.
pub data Filters {
  search: Text = "",
  subjects: List<Subject> = [],
  max_fee: Size? = none,
  max_km: Size? = none,
}

pub fn Filters.allow(self, listing: Listing) -> Bool {
  spec is_ruled_out = (@max_fee is some(fee) and listing.fee > fee)
    or (@max_km is some(km) and listing.km > km)
    or (@subjects.size > 0 and not @subjects.has(listing.program.subject))

  // A program past a limit is never shown, and only a search hides one that's within them all.
  claim if is_ruled_out { not result } else { result or not @search.is_blank() }

  (@subjects.is_empty() or @subjects.has(listing.program.subject))
    and listing.fee <= (@max_fee else listing.fee)
    and listing.km <= (@max_km else listing.km)
    and has_every_word(listing, @search)
}

fn has_every_word(listing: Listing, search: Str) -> Bool {
  if search.is_blank() { return true }

  town = listing.program.college.town
  known = words_in("{listing.title}, {town.label}, {town.state.label}")
  words_in(search).all(typed => known.any(word => word.starts_with(typed)))
}

// In lower case and without accents. Punctuation parts words, as a space does.
fn words_in(text: Str) -> List<Text> {
  folded = text_search.fold(text)
  parts = unicode.split_where(folded, letter => not unicode.is_word_char(letter))
  parts.filter(word => not word.is_empty()).map(word => copy word)
}

test "a limit includes a program that's exactly at it" {
  student = seats.Student { home_state: :delhi }
  listing = Listing(programs.Program { college: :bhairavi, subject: :civil }, [], student, :delhi)
  expect Filters { max_fee: 225_000, max_km: 1147 }.allow(listing)
  expect not Filters { max_fee: 224_999 }.allow(listing)
  expect not Filters { max_km: 1146 }.allow(listing)
}
