import ../helpers { drawn_remark, link_to }

// Blanks are shown as dots, or else as their letters.
fn wrapped(remark: Str, columns: Int, shows_blanks: Bool) -> List<Text> {
  wrap(link_to(remark).note.pieces(), F64(columns)).map(line => {
    line
      .map(glyph => if shows_blanks and glyph.offset is not none { "." } else { glyph.text })
      .join("")
  })
}

test wrapped {
  "saved you some cake", 9, false            => ["saved you", "some cake"]
  "saved you some cake", 8, false            => ["saved", "you some", "cake"]
  "Congratulazioni, you did well!", 9, true  => ["Congratul", "azioni,", "... ...", "....!"]
  "Congratulazioni, you did well!", 15, true => ["Congratulazion", "i, ... ...", "....!"]
  "Congratulations, you did well!", 9, true  => ["........-", ".......,", "... ...", "....!"]
  "Congratulations, you did well!", 15, true => [".............-", ".., ... ...", "....!"]
  "Thank you for everything, Otto", 9, true  => ["..... ...", "... ....-", "......,", "Otto"]
  "語語語語語語語 you", 9, true              => ["語語語語語", "語語 ..."]
  "(“Love you…”) ❤️Mum❤️", 9, true           => ["(“....", "...…”)", "❤️...❤️"]
  "you are (everything)", 9, true            => ["... ...", "(.......-", "...)"]
  "birthday!?", 9, true                      => [".......-", ".!?"]
  "*********you*********", 9, true           => ["********", "*...*****", "****"]
}

test "lines fit, and lose nothing that shows" (first: u16, rest: List<u16>, spare: u8) {
  (remark, columns) = (drawn_remark(first, rest), 9 + Int(spare) % 7)
  expect wrap(link_to(remark).note.pieces(), F64(columns))
    .all(line => 0.0 < width_of(line) <= F64(columns))
  written = wrapped(remark, columns, false).join("")
  seen = remark.replace("\u{fe0f}🎂", "🎂")
  expect written.replace("-", "").replace(" ", "") == seen.replace(" ", "")
}

expect one_or_two_lines("our anniversary", 7.6) == ["our anniversary"]
expect one_or_two_lines("語".repeat(15), 7.6) == ["語".repeat(8), "語".repeat(7)]

test "a break never parts a mark from its blank, and has a hyphen only between blanks" {
  (before, after) = (each(0..12), each(0..9))
  (mark, word) = each(("*", "you"), ("😀", "birthday"))
  remark = "I " + mark.repeat(before) + word + mark.repeat(after)
  for columns in 9..=15 {
    lines = wrapped(remark, columns, true)
    shown = lines.join("\n")
    expect shown.contains("{mark}.") == (before > 0) and shown.contains(".{mark}") == (after > 0)
    expect shown.replace(".-\n.", "..").replace("\n", "").replace(" ", "")
      == remark.replace(word, ".".repeat(word.size)).replace(" ", "")
  }
}
