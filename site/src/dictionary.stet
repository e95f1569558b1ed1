// The built-in words. The lists in words/ have one form of each regular word, and the rest of its
// forms are worked out here, when the page is built.

pub const shortest_word = 3

const nouns: Str = embed "words/nouns.txt"
const verbs: Str = embed "words/verbs.txt"
const doubling_verbs: Str = embed "words/doubling_verbs.txt"
const adjectives: Str = embed "words/adjectives.txt"
const others: Str = embed "words/others.txt"
const later: Str = embed "words/later.txt"

// This is checked when the page is built, so any built-in word can be a word of a remark, and none
// puts a mark on the ribbon.
type Words = Set<Text> where it.all(word => word.size >= shortest_word and is_all_letters(word))

fn is_all_letters(word: Str) -> Bool { word.bytes.all(char => char is 'a'..='z') }

pub const built_in: Words = all_words()

// A link says how many of these there were when it was made, as version.stet explains. New words go
// at the end of later.txt, with each of their forms spelled out. A word that's already built in
// mustn't go there, or the old links would stop hiding it.
pub const later_words: List<Text> = later.words().list().map(word => Text(word))

pub const longest_word: Int = built_in.keys().map(word => word.size).max() else panic("no words")

// Whether this is a built-in word, or the start of one.
pub fn begins_a_word(text: Str) -> Bool {
  claim if built_in.has(text) { result }

  built_in.any(word => word.starts_with(text))
}

fn all_words() -> Set<Text> {
  var words = List<Text>()
  for noun in nouns.words() { words.append([noun, with_s(noun)]) }
  for verb in verbs.words() {
    words.append([verb, with_s(verb), with_e(verb) + "d", with_ing(verb)])
  }

  for verb in doubling_verbs.words() {
    doubled = verb + verb[verb.size - 1..]
    words.append([verb, with_s(verb), doubled + "ed", doubled + "ing"])
  }

  for adjective in adjectives.words() {
    words.append([adjective, with_e(adjective) + "r", with_e(adjective) + "st"])
  }

  for word in others.words() { words.push(word) }
  Set.of(words + later_words)
}

fn with_s(word: Str) -> Text {
  if y_becomes_i(word) { return without_last(word, 1) + "ies" }
  hisses = ["s", "x", "z", "ch", "sh"].any(ending => word.ends_with(ending))
  if hisses and word != "stomach" { word + "es" } else { word + "s" }
}

// The stem of the endings -ed, -er and -est, up to their e.
fn with_e(word: Str) -> Text {
  if y_becomes_i(word) { return without_last(word, 1) + "ie" }
  if word.ends_with("e") { word } else { word + "e" }
}

fn with_ing(verb: Str) -> Text {
  if verb.ends_with("ie") { return without_last(verb, 2) + "ying" }
  has_silent_e = verb.ends_with("e") and not ["ee", "oe", "ye"].any(end => verb.ends_with(end))
  if has_silent_e { without_last(verb, 1) + "ing" } else { verb + "ing" }
}

fn y_becomes_i(word: Str) -> Bool { word.ends_with("y") and not "aeiou".has(word[word.size - 2]) }

fn without_last(word: Str, count: Int) -> Str { word[..word.size - count] }
