import ./dictionary { built_in }

expect Person.priya.label() == "Priya"
expect evening.size == Room.all.size and evening.all(remarks => remarks.size == 4)

test "every remark is made of built-in words, and is short enough for a speech bubble" {
  for remark in evening.flat_map(remarks => remarks) + asides + small_talk {
    words = remark.text.split(' ').list()
    expect words.filter(word => not built_in.has(word) or word.size > 9) == []
    expect words.size <= 5 and remark.text.size <= 27 and remark.topic.size <= 13
  }
}
