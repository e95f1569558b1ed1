import crc

fn saying(remark: Str) -> Note { Note("Sam", "a question", remark, :hall) }

// The remark, with brackets round what's hidden.
fn bracketed(note: Note) -> Text {
  pieces = note.pieces()
  pieces
    .map(it => it.before + (if it.hidden.is_empty() { "" } else { "[{it.hidden}]" }) + it.after)
    .join(" ")
}

fn marked(remark: Str) -> Text { bracketed(saying(remark)) }

test marked {
  "Will you marry me?"               => "[Will] [you] [marry] me?"
  "  I'm   HOME at 7,  José! "       => "I'm [HOME] at 7, José!"
  "Thank you for everything, Otto"   => "[Thank] [you] [for] [everything], Otto"
  "Congratulations, you did well!"   => "[Congratulations], [you] [did] [well]!"
  "Merry Christmas!"                 => "[Merry] [Christmas]!"
  "I'm pregnant!"                    => "I'm [pregnant]!"
  "what?!., ... ?what wh.at"         => "[what]?!., ... ?[what] wh.at"
  "home; home: (home) home…"         => "[home]; [home]: ([home]) [home]…"
  "cat's cat-nap cat,dog"            => "cat's cat-nap cat,dog"
  "cafe\u{301} \u{212a}ing king"     => "cafe\u{301} \u{212a}ing [king]"
  "come\u{a0}\t\u{3000}home"         => "[come] [home]"
  "Happy birthday🎂"                 => "[Happy] [birthday]🎂"
  "(“Love you…”) ❤️Mum❤️"            => "(“[Love] [you]…”) ❤️[Mum]❤️"
  "See you on Friday:)"              => "[See] [you] on [Friday]:)"
  "Mother's well-done rosé 4you"     => "Mother's well-done rosé 4you"
  "rose\u{301} “rose\u{301}” “rose”" => "rose\u{301} “rose\u{301}” “[rose]”"
  "?! 🎂 … love❤️you"                => "?! 🎂 … love❤️you"
}

test "a mark is any character that isn't a letter or a digit" {
  mark = each(
    "_",
    "'",
    "¿",
    "€",
    "。",
    "🇫🇷",
    "👍🏽",
    "👩\u{200d}👩\u{200d}👧",
    "1️⃣",
    "#️⃣",
    "ℹ️",
    "🅰️",
    "!\u{301}",
  )
  expect marked("{mark}home{mark}{mark}") == "{mark}[home]{mark}{mark}"
  expect marked("{mark} ho{mark}me") == "{mark} ho{mark}me"
}

test "at a word's end, a skin tone or a character that doesn't show is a mark" {
  mark = each("🏻", "🏼", "🏽", "🏾", "🏿", "\u{fe0e}", "\u{fe0f}", "\u{200d}") + each("", "🎂")
  expect marked("Happy birthday{mark}") == "[Happy] [birthday]{mark}"
  expect saying("Happy birthday{mark}").can_be_sent()
}

test "a mark inside a word doesn't divide it, and an accent belongs to its letter" {
  word =
    each("yo🏽u", "s\u{fe0f}your", "you<3", "cafe\u{301}", "cafe\u{301}🏽", "cafe\u{fe0f}\u{301}")
  expect marked("Love {word}") == "[Love] {word}"
}

expect saying("Love you\u{200b}").problem_with(:remark) == :does_not_print

test "a letter of any alphabet, or a digit, is part of its word" {
  letter = each("é", "e\u{301}", "ß", "я", "語", "א", "कि", "7", "٧")
  remark = "{letter}your your{letter} ({letter}your{letter})"
  expect marked(remark) == remark
}

// Every character that Unicode has assigned, but for the rarer Chinese ones, which are all letters.
fn characters_in(plane: Int) -> List<Char> {
  List
    .filled_by(0x10000, i => u32(plane * 0x10000 + i))
    .filter_map(code => Char.of(code))
    .filter(char => unicode.category(char) is not :unassigned | :private_use)
}

test "nothing after a word gives it away but a letter, a digit or an accent that can be seen" {
  set_time_limit(120s)
  (plane, ending) = (each(0, 1, 14), each("", "🏽"))
  for char in characters_in(plane) {
    note = saying("you{char}{ending}")
    if note.problem_with(:remark) == :does_not_print { continue }
    is_hidden = note.hidden_as_written() == ["you"]
    kind = unicode.category(char).label
    if unicode.is_default_ignorable(char) or char == 'ℹ' {
      expect is_hidden
    } else if kind.starts_with("L") or kind is "Nd" | "Mn" | "Me" {
      expect not is_hidden
    } else if kind != "Mc" {
      expect is_hidden
    }
  }
}

// A checksum of how a link from before skin tones were marks divides each such word.
fn divided_before(plane: Int) -> Int {
  words = characters_in(plane).flat_map(char => ["you{char}", "{char}🏽you{char}🏽"])
  notes = words.map(remark => {
    Note { name: "Sam", topic: "news", remark, room: :hall, edition: greetings_edition }
  })

  crc.crc32(0, notes.map(note => bracketed(note)).join(" "))
}

test "a link that has been made keeps its rule, whatever character is round a word" {
  set_time_limit(120s)
  (plane, checksum) = each((0, 2515901550), (1, 696424075), (14, 988148424))
  expect divided_before(plane) == checksum
}

fn marked_at_first(remark: Str) -> Text { bracketed(Note { ..saying(remark), edition: 0 }) }

// The first links look past only a . , ! or ? at a word's end, and don't know the greetings.
test marked_at_first {
  "what?!., ... ?what wh.at"       => "[what]?!., ... ?what wh.at"
  "home; home: (home) home…"       => "home; home: (home) home…"
  "Happy birthday🎂"               => "[Happy] birthday🎂"
  "Congratulations, you did well!" => "Congratulations, [you] [did] [well]!"
  "March, April, May"              => "[March], April, [May]"
}

test "the pieces are the remark, whatever is round a word" (before: Text, after: Text) {
  note = saying("{before}you{after}")
  expect note.pieces().map(it => it.before + it.hidden + it.after).join(" ") == note.remark
}

expect saying("  I'm   HOME at 7,  José! ").hidden_words() == ["home"]
expect saying("Thank you for everything, Otto").hidden_words().join("").size == 21

// A word that was added to the list after a note was written is still given in that note.
expect piece_of("Valentine!", 31, :marks) == Piece { after: "Valentine!" }

fn problems(name: Str, topic: Str, remark: Str) -> List<Problem?> {
  note = Note(name, topic, remark, :hall)
  found = Field.all.map(field => note.problem_with(field))
  expect note.can_be_sent() == found.all(problem => problem is none)
  found
}

test "each field is counted once its spaces have been tidied" {
  expect problems(" Christabella ", "our   anniversary", "Thank you for everything, Otto ")
    == [none, none, none]
  expect problems("Christabellas", "our anniversary!", "Thank you for everything, Mabel")
    == [:too_long(13), :too_long(16), :too_long(31)]
  expect problems("   ", "", " ") == [:empty, :empty, :empty]
  expect problems("S", "a", "Hi Sam") == [none, none, :hides_nothing]
}

test "a character counts once, however it's encoded" {
  character = each("é", "e\u{301}", "語", "🇫🇷", "👩\u{200d}👩\u{200d}👧", "❤\u{fe0f}", "<")
  expect problems(character.repeat(12), character.repeat(16), "you " + character.repeat(26))
    == [none, :too_long(16), none]
}

test "a character that doesn't print is refused" {
  odd = each("\u{0}", "\u{7f}", "\u{200b}", "\u{202e}", "\u{3164}", "e" + "\u{301}".repeat(31))
  expect problems(odd, "a{odd}", "you {odd}") == [:does_not_print, :does_not_print, :does_not_print]
}

test "whatever the form has no problem with can be sent" (name: Text, topic: Text, rest: Text) {
  _ = problems(name, topic, "you {rest}")
  _ = problems("Sam", "news", "{rest} you")
}
