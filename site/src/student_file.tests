import ./rules/outlook

test "a file reads back as it was saved" {
  expect json.decode<StudentFile>(json.encode(example())) == example()
}

// Saved text comes from outside the proofs, so the rules are checked as it's read.
test "a saved file that lists a program twice, or has a rank of 0, isn't read" {
  saved = json.encode(example())
  twice = saved.replace(`"subject":"mechanical"`, `"subject":"computer_science"`)
  expect twice != saved and json.try_decode<StudentFile>(twice) is none
  unranked = saved.replace("31240", "0")
  expect unranked != saved and json.try_decode<StudentFile>(unranked) is none
}

test "a keep is saved, and one for a program that isn't listed isn't read" {
  var file = example()
  (likely, kept) = (example_choices[4], example_choices[5])
  file.preferences.keep(kept, Map.of([likely], program => (program, outlook.Outlook.likely)))
  saved = json.encode(file)
  expect preferences.covers(json.decode<StudentFile>(saved).preferences.keeps, kept, likely)
  stray = saved.replace(`"keeps":[[{"college":"maand"`, `"keeps":[[{"college":"kedar"`)
  expect stray != saved and json.try_decode<StudentFile>(stray) is none
}

test "a file from before there were keeps still opens" {
  file = json.decode<StudentFile>(
    `{"id":"a","name":"Arjun","student":{"home_state":"rajasthan","category":"open","is_female":false,"is_pwd":false,"ranks":[[{"exam":"main","category":"open","is_pwd":false},4200]]},"town":"kota","filters":{"search":"","subjects":[]},"preferences":{"choices":[{"college":"marwa","subject":"computer_science"}]}}`
  )

  expect file.preferences.choices == example_choices[..1] and file.preferences.keeps.is_empty()
}
