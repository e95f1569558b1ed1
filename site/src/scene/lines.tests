import ../helpers { drawn_remark, link_to }

// Blanks are shown as dots, or else as their letters.
fn wrapped(remark: Str, columns: Int, shows_blanks: Bool) -> List<Text> {
  wrap(link_to(remark).note.pieces(), F64(columns)).map(line => {
    line
      .map(glyph => if shows_blanks and glyph.offset is not none { "." } else { glyph.text })
      .join("")
  })
}

test wrapped {
  "saved you some cake", 9, false            => ["saved you", "some cake"]
  "saved you some cake", 8, false            => ["saved", "you some", "cake"]
  "Congratulazioni, you did well!", 9, true  => ["Congratul", "azioni,", "... ...", "....!"]
  "Congratulazioni, you did well!", 15, true => ["Congratulazion", "i, ... ...", "....!"]
  "Congratulations, you did well!", 9, true  => ["........-", ".......,", "... ...", "....!"]
  "Congratulations, you did well!", 15, true => [".............-", ".., ... ...", "....!"]
  "Thank you for everything, Otto", 9, true  => ["..... ...", "... ....-", "......,", "Otto"]
  "語語語語語語語 you", 9, true              => ["語語語語語", "語語 ..."]
}

test "lines fit, and lose nothing" (first: u16, rest: List<u16>, spare: u8) {
  (remark, columns) = (drawn_remark(first, rest), 9 + Int(spare) % 7)
  expect wrap(link_to(remark).note.pieces(), F64(columns))
    .all(line => 0.0 < width_of(line) <= F64(columns))
  written = wrapped(remark, columns, false).join("")
  expect written.replace("-", "").replace(" ", "") == remark.replace(" ", "")
}

expect one_or_two_lines("our anniversary", 7.6) == ["our anniversary"]
expect one_or_two_lines("語".repeat(15), 7.6) == ["語".repeat(8), "語".repeat(7)]
