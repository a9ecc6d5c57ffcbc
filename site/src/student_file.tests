test "a file reads back as it was saved" {
  expect json.decode<StudentFile>(json.encode(example())) == example()
}

// Saved text comes from outside the proofs, so the rules are checked as it's read.
test "a saved file that lists a program twice, or has a rank of 0, isn't read" {
  saved = json.encode(example())
  twice = saved.replace(`"subject":"mechanical"`, `"subject":"computer_science"`)
  expect twice != saved and json.try_decode<StudentFile>(twice) is none
  unranked = saved.replace("31240", "0")
  expect unranked != saved and json.try_decode<StudentFile>(unranked) is none
}
