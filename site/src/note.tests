import ./helpers { saying }

expect saying("Love you\u{200b}").problem_with(:remark) == :does_not_print

expect saying("  I'm   HOME at 7,  José! ").hidden_words() == ["home"]
expect saying("Thank you for everything, Otto").hidden_words().join("").size == 21

fn problems(name: Str, topic: Str, remark: Str) -> List<Problem?> {
  note = Note(name, topic, remark, :hall)
  found = Field.all.map(field => note.problem_with(field))
  expect note.can_be_sent() == found.all(problem => problem is none)
  found
}

test "each field is counted once its spaces have been tidied" {
  expect problems(" Christabella ", "our   anniversary", "Thank you for everything, Otto ")
    == [none, none, none]
  expect problems("Christabellas", "our anniversary!", "Thank you for everything, Mabel")
    == [:too_long(13), :too_long(16), :too_long(31)]
  expect problems("   ", "", " ") == [:empty, :empty, :empty]
  expect problems("S", "a", "Hi Sam") == [none, none, :hides_nothing]
}

test "a character counts once, however it's encoded" {
  character = each("é", "e\u{301}", "語", "🇫🇷", "👩\u{200d}👩\u{200d}👧", "❤\u{fe0f}", "<")
  expect problems(character.repeat(12), character.repeat(16), "you " + character.repeat(26))
    == [none, :too_long(16), none]
}

test "a character that doesn't print is refused" {
  odd = each("\u{0}", "\u{7f}", "\u{200b}", "\u{202e}", "\u{3164}", "e" + "\u{301}".repeat(31))
  expect problems(odd, "a{odd}", "you {odd}") == [:does_not_print, :does_not_print, :does_not_print]
}

test "whatever the form has no problem with can be sent" (name: Text, topic: Text, rest: Text) {
  _ = problems(name, topic, "you {rest}")
  _ = problems("Sam", "news", "{rest} you")
}
