test "regular words come in all their forms" {
  forms = "cat cats parties keys boxes stomachs baked baking carried played tying agreeing dyeing"
  for word in "{forms} hopped hopping happier nicest longer went mice".words() {
    expect built_in.has(word)
  }
}

test "misspelled forms aren't words" {
  for word in "partys keies boxs bakeing carryed tieing grabed happyer goed mouses".words() {
    expect not built_in.has(word)
  }
}

test "there are thousands of words, each of 3 to 14 small letters" {
  expect built_in.size > 8000
  for word in built_in {
    expect 3 <= word.size <= 14 and word.bytes.all(char => char is 'a'..='z')
  }
}
