import ./helpers { bracketed, saying }

fn marked(remark: Str) -> Text { bracketed(saying(remark)) }

test marked {
  "Will you marry me?"               => "[Will] [you] [marry] me?"
  "  I'm   HOME at 7,  José! "       => "I'm [HOME] at 7, José!"
  "Thank you for everything, Otto"   => "[Thank] [you] [for] [everything], Otto"
  "Congratulations, you did well!"   => "[Congratulations], [you] [did] [well]!"
  "Merry Christmas!"                 => "[Merry] [Christmas]!"
  "I'm pregnant!"                    => "I'm [pregnant]!"
  "what?!., ... ?what wh.at"         => "[what]?!., ... ?[what] wh.at"
  "home; home: (home) home…"         => "[home]; [home]: ([home]) [home]…"
  "cat's cat-nap cat,dog"            => "cat's cat-nap cat,dog"
  "cafe\u{301} \u{212a}ing king"     => "cafe\u{301} \u{212a}ing [king]"
  "come\u{a0}\t\u{3000}home"         => "[come] [home]"
  "Happy birthday🎂"                 => "[Happy] [birthday]🎂"
  "(“Love you…”) ❤️Mum❤️"            => "(“[Love] [you]…”) ❤️[Mum]❤️"
  "See you on Friday:)"              => "[See] [you] on [Friday]:)"
  "Mother's well-done rosé 4you"     => "Mother's well-done rosé 4you"
  "rose\u{301} “rose\u{301}” “rose”" => "rose\u{301} “rose\u{301}” “[rose]”"
  "?! 🎂 … love❤️you"                => "?! 🎂 … love❤️you"
}

test "a mark is any character that isn't a letter or a digit" {
  mark = each(
    "_",
    "'",
    "¿",
    "€",
    "。",
    "🇫🇷",
    "👍🏽",
    "👩\u{200d}👩\u{200d}👧",
    "1️⃣",
    "#️⃣",
    "ℹ️",
    "🅰️",
    "!\u{301}",
  )
  expect marked("{mark}home{mark}{mark}") == "{mark}[home]{mark}{mark}"
  expect marked("{mark} ho{mark}me") == "{mark} ho{mark}me"
}

test "at a word's end, a skin tone or a character that doesn't show is a mark" {
  mark = each("🏻", "🏼", "🏽", "🏾", "🏿", "\u{fe0e}", "\u{fe0f}", "\u{200d}") + each("", "🎂")
  expect marked("Happy birthday{mark}") == "[Happy] [birthday]{mark}"
  expect saying("Happy birthday{mark}").can_be_sent()
}

test "a mark inside a word doesn't divide it, and an accent belongs to its letter" {
  word =
    each("yo🏽u", "s\u{fe0f}your", "you<3", "cafe\u{301}", "cafe\u{301}🏽", "cafe\u{fe0f}\u{301}")
  expect marked("Love {word}") == "[Love] {word}"
}

test "a letter of any alphabet, or a digit, is part of its word" {
  letter = each("é", "e\u{301}", "ß", "я", "語", "א", "कि", "7", "٧")
  remark = "{letter}your your{letter} ({letter}your{letter})"
  expect marked(remark) == remark
}

// Every character that Unicode has assigned, but for the rarer Chinese ones, which are all letters.
pub fn characters_in(plane: Int) -> List<Char> {
  List
    .filled_by(0x10000, i => u32(plane * 0x10000 + i))
    .filter_map(code => Char.of(code))
    .filter(char => unicode.category(char) is not :unassigned | :private_use)
}

test "nothing after a word gives it away but a letter, a digit or an accent that can be seen" {
  set_time_limit(120s)
  (plane, ending) = (each(0, 1, 14), each("", "🏽"))
  for char in characters_in(plane) {
    note = saying("you{char}{ending}")
    if note.problem_with(:remark) == :does_not_print { continue }
    is_hidden = note.hidden_as_written() == ["you"]
    kind = unicode.category(char).label
    if unicode.is_default_ignorable(char) or char == 'ℹ' {
      expect is_hidden
    } else if kind.starts_with("L") or kind is "Nd" | "Mn" | "Me" {
      expect not is_hidden
    } else if kind != "Mc" {
      expect is_hidden
    }
  }
}

test "the pieces are the remark, whatever is round a word" (before: Text, after: Text) {
  note = saying("{before}you{after}")
  expect note.pieces().map(it => it.before + it.hidden + it.after).join(" ") == note.remark
}

// A word that was added to the list after a note was written is still given in that note.
expect piece_of("Valentine!", 31, :marks) == Piece { after: "Valentine!" }
