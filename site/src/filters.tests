import random

const separators: List<Text> = [
  " ",
  "  ",
  ",",
  ", ",
  ".",
  "-",
  "/",
  "_",
  " & ",
  "+",
  " (",
  ")",
  "’",
  "–",
  "।",
  "\u{a0}",
]

// The catalog's names have only ASCII letters and spaces.
fn plain_words(listing: Listing) -> List<Text> {
  town = listing.program.college.town
  names = "{listing.title} {town.label} {town.state.label}".lower_ascii()
  names.split(' ').list().map(word => copy word)
}

fn catalog() -> List<Listing> {
  programs.all().map(program => Listing(program, [], seats.Student { home_state: :delhi }, :delhi))
}

fn found_by(search: Str) -> List<Text> {
  catalog().filter(listing => Filters { search }.allow(listing)).map(listing => listing.title)
}

test "a search finds the programs that have a word starting with each of its pieces" (seed: u16) {
  var rng = random.new(seed), search = "", expected = catalog()
  source = plain_words(expected[rng.below(expected.size)])
  for _ in 0..rng.between(1, 3) {
    word = source[rng.below(source.size)]
    from = if rng.chance(0.25) { rng.below(word.size) } else { 0 }
    piece = word[from..rng.between(from + 1, word.size)]
    if search != "" or rng.chance(0.25) { search.add(separators[rng.below(separators.size)]) }
    search.add(if rng.chance(0.5) { piece.upper_ascii() } else { piece })
    expected.retain(listing => plain_words(listing).any(other => other.starts_with(piece)))
  }

  expect (search, found_by(search)) == (search, expected.map(listing => listing.title))
}

test "punctuation alone hides nothing, accents are ignored, and another script isn't" {
  expect found_by(" ?! ").size == 289
  expect found_by("Cívil, Jaipur.") == ["Civil at Marwa Regional Institute"]
  expect found_by("civil जयपुर").is_empty()
}
