import ./dealing { deal_sent }
import ./dictionary { built_in }
import ./fit { all_fits }
import ./helpers { first_link_to }

// `owners` has a digit for each letter, which says which spoken word it's from.
fn ribbon_of(letters: Str, owners: Str) -> Ribbon {
  var spoken = Map<u8, Word>()
  for place, owner in owners.bytes {
    edit word = spoken.get_or_insert(owner, Word { text: "", places: [] })
    word.text.add(letters[place..place + 1])
    word.places.push(place)
  }

  Ribbon(letters.bytes, spoken.values())
}

fn stranded(ribbon: Ribbon) -> List<Int> {
  List.filled_by(ribbon.chars.size, place => place).filter(place => ribbon.is_stranded(place))
}

test "a spoken word takes its own letters, though others are earlier and closer together" {
  var ribbon = ribbon_of("catopt", "112221")
  expect ribbon.lift("cat", built_in).places == [0, 1, 5]
  expect ribbon.remaining() == [2, 3, 4] and not ribbon.is_separated()
  _ = ribbon.lift("top", built_in)
  expect ribbon.is_separated()
}

test "a word that two people said can be lifted twice, and no more" {
  var ribbon = ribbon_of("tthhee", "122112")
  _ = ribbon.lift("the", built_in)
  _ = ribbon.lift("the", built_in)
  expect ribbon.lifted.map(word => word.places).sorted() == [[0, 3, 4], [1, 2, 5]]
  expect ribbon.lift("the", built_in) fails Refusal.does_not_fit
}

test "an accident strands letters until it's put back" {
  var ribbon = ribbon_of("catopt", "112221")
  _ = ribbon.lift("cap", built_in)
  expect stranded(ribbon) == [2, 3, 5]
  expect ribbon.put_back(1) is none
  expect ribbon.put_back(0)?.text == "cap"
  expect stranded(ribbon).is_empty() and ribbon.remaining().size == 6
}

test "an accident uses up stranded letters before it breaks another word" {
  var ribbon = ribbon_of("petalcarpet", "11111222222")
  _ = ribbon.lift("car", built_in)
  expect ribbon.lift("pet", built_in).places == [8, 9, 10]
}

test "a spoken word is preferred to stranded letters that spell it" {
  var ribbon = ribbon_of("carppetet", "111211122")
  _ = ribbon.lift("car", built_in)
  expect ribbon.lift("pet", built_in).places == [3, 7, 8]
}

test "letters that are out of order, or aren't a word, are refused" {
  var ribbon = ribbon_of("cdaotg", "121212")
  expect ribbon.lift("act", built_in) fails Refusal.does_not_fit
  expect ribbon.lift("ca", built_in) fails Refusal.not_a_word
}

test "words that nobody said can separate the ribbon too" {
  var ribbon = ribbon_of("chaott", "121212")
  _ = ribbon.lift("cot", built_in)
  _ = ribbon.lift("hat", built_in)
  expect ribbon.is_separated()
}

type Small = Int where 0 <= it <= 2

test "the spoken words separate a ribbon in any order" (
  letters: List<(Small, Small)>,
  first: Small,
) {
  few = letters[..min(letters.size, 12)]
  chars = few.map(((char, _)) => "{char}").join("")
  var ribbon = ribbon_of(chars, few.map(((_, owner)) => "{owner}").join(""))
  texts = ribbon.spoken.map(word => word.text)
  for turn in 0..texts.size {
    _ = ribbon.lift(texts[(first + turn) % texts.size], Set.of(texts))
    expect stranded(ribbon).is_empty()
  }

  expect ribbon.is_separated()
}

// Saves rely on the choice, ties included, being the one that was made when every fit was weighed.
test "the search finds just the fits that do the least damage, in order" (
  letters: List<u8>,
  picks: List<u8>,
) {
  row = letters.first_items(16)
  chars = row.map(byte => "est"[Int(byte) % 3]).utf8_lossy()
  var ribbon = ribbon_of(chars, row.map(byte => "12345"[Int(byte) / 3 % 5]).utf8_lossy())
  for pick in picks.first_items(4) {
    text = ["see", "set", "tee", "test", "sees", "tests", "es"][Int(pick) % 7]
    fits = all_fits(ribbon.slots(), text.bytes)
    least = fits.map(fit => ribbon.damage(fit)).min()
    expect ribbon.gentlest_fits(text.bytes) == fits.filter(fit => ribbon.damage(fit) == least)
    _ = ribbon.lift(text, built_in) catch _ { continue }
  }
}

// If all of those are weighed, at every key and every move, then the test runs out of time.
test "a word that fits a sender's ribbon in 78,315 ways is lifted at once" {
  ribbon = deal_sent(first_link_to("sees sees sees sees sees sees", :roof, "n14")).ribbon()
  expect all_fits(ribbon.slots(), "hostesses".bytes).size == 78_315
  for _ in 0..100 {
    var lifted = copy ribbon
    word = lifted.lift("hostesses", built_in)
    _ = lifted.put_back(0)
    lifted.lift_exactly(word, built_in)
    expect stranded(lifted).size == 7
  }
}
