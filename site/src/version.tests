import crc

import ./helpers { bracketed, saying }
import ./note { Note }
import ./piece { characters_in }

// A checksum of how a link from before skin tones were marks divides each such word.
fn divided_before(plane: Int) -> Int {
  words = characters_in(plane).flat_map(char => ["you{char}", "{char}🏽you{char}🏽"])
  notes = words.map(remark => {
    Note { name: "Sam", topic: "news", remark, room: :hall, version: :marks(32) }
  })

  crc.crc32(0, notes.map(note => bracketed(note)).join(" "))
}

test "a link that has been made keeps its rule, whatever character is round a word" {
  set_time_limit(120s)
  (plane, checksum) = each((0, 2515901550), (1, 696424075), (14, 988148424))
  expect divided_before(plane) == checksum
}

fn marked_at_first(remark: Str) -> Text { bracketed(Note { ..saying(remark), version: :first }) }

// The first links look past only a . , ! or ? at a word's end, and don't know the greetings.
test marked_at_first {
  "what?!., ... ?what wh.at"       => "[what]?!., ... ?what wh.at"
  "home; home: (home) home…"       => "home; home: (home) home…"
  "Happy birthday🎂"               => "[Happy] birthday🎂"
  "Congratulations, you did well!" => "Congratulations, [you] [did] [well]!"
  "March, April, May"              => "[March], April, [May]"
}
