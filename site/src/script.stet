// Who is at the party, and everything that they say.
import json { Json }

import ./dictionary { built_in, shortest_word }

pub type Person = wren | otto | priya | mabel | kofi | ines | hugo | yuki | basil | zadie

pub const friend = Person.wren

pub fn Person.label(self) -> Text { @name[..1].upper_ascii() + @name[1..] }

// The evening goes through these rooms in order. `clarity` is the percentage of letters that show
// their speaker's color at the start, and a speaker gets out at least `burst` letters at a time.
pub table Room | title: Str     | hour: Str  | clarity: Int | burst: Int {
  hall         | "The Hall"     | "7 pm"     | 100          | 2
  kitchen      | "The Kitchen"  | "8 pm"     | 75           | 2
  gallery      | "The Gallery"  | "9 pm"     | 60           | 2
  ballroom     | "The Ballroom" | "10 pm"    | 50           | 2
  library      | "The Library"  | "11 pm"    | 40           | 2
  garden       | "The Garden"   | "midnight" | 30           | 2
  cellar       | "The Cellar"   | "1 am"     | 40           | 1
  attic        | "The Attic"    | "2 am"     | 30           | 1
  balcony      | "The Balcony"  | "4 am"     | 20           | 1
  roof         | "The Roof"     | "dawn"     | 10           | 1
}

Room is Json

// The topic is shown as a clue.
pub data Remark { topic: Text, text: Typable }

// The remarks are read when the page is built, so one that a player couldn't type stops the build.
pub type Typable = Text where is_typable(it)

pub fn is_typable(text: Str) -> Bool {
  text.split(' ').all(word => word.size >= shortest_word and built_in.has(word))
}

pub fn remark_of(topic: Str, words: [Text]) -> Remark {
  proved require words.size > 0 and every word in words { built_in.has(word) }
  claim result.topic == topic and result.text.bytes.parts(' ') == words.map(word => word.bytes)

  prove every word in words { word.size >= shortest_word and not word.bytes.has(' ') }
  proof parts_one(words[0].bytes, ' ')
  var text = copy words[0]
  for at in 1..words.size {
    invariant text.bytes.parts(' ') == words[..at].map(word => word.bytes)

    proof parts_join(text.bytes, ' ', words[at].bytes)
    text.add(" {words[at]}")
  }

  prove is_typable(text)
  Remark { topic, text }
}

fn parse_remark(line: Str) -> Remark {
  (topic, text) = line.cut(':')
  Remark { topic: topic.trim(), text: (text else panic("a remark needs a topic")).trim() }
}

fn parse_remarks(lines: Str) -> List<Remark> { lines.lines().map(parse_remark) }

const evening_text: Str = embed "remarks/evening.txt"
const small_talk_text: Str = embed "remarks/small_talk.txt"
const asides_text: Str = embed "remarks/asides.txt"

// One for each guest, with the friend's first.
pub type FourRemarks = List<Remark> where it.size == 4

pub const evening: List<FourRemarks> = evening_text.split_text("\n\n").map(parse_remarks)

// The after-party draws the friend's remark from the asides, and the others from the small talk.
pub const asides: List<Remark> = parse_remarks(asides_text)
pub const small_talk: List<Remark> = parse_remarks(small_talk_text)
