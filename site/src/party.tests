import random

import ./dictionary { built_in }

fn check_can_be_won(number: PartyNumber, seed: Int) {
  party = deal(number)
  var ribbon = party.ribbon()
  var words = party.guests.flat_map(guest => guest.remark.text.words().list())
  var rng = random.new(seed)
  rng.shuffle(edit words)
  for word in words {
    expect not ribbon.is_separated()
    _ = ribbon.lift(word, built_in)
  }

  expect ribbon.is_separated()
}

test "each room of the evening is won by its guests' words, in a shuffled order" {
  check_can_be_won(each(1..=10), each(0..3))
}

test "so is any party" (number: PartyNumber, seed: u16) { check_can_be_won(number, seed) }

test "a party has four different guests, and the gold voice is the friend's" (number: PartyNumber) {
  party = deal(number)
  expect Set.of(party.guests.map(guest => guest.person)).size == 4
  expect Set.of(party.guests.map(guest => guest.voice)).size == 4
  expect party.guests[party.friend_seat()].voice == :gold
}

test "the evening runs from the hall to the roof, and the after-party skips the hall" {
  expect [1, 10, 11, 19, 20].map(number => deal(number).room)
    == [:hall, :roof, :kitchen, :roof, :kitchen]
  expect not deal(10).is_after_party() and deal(11).is_after_party()
}

fn chatter(number: PartyNumber) -> Text {
  deal(number).letters.map(letter => letter.char).utf8_lossy()
}

// A save is only moves, so it means something else if its party is ever dealt differently. Change
// these lines only if that's worth spoiling the games that people have in progress.
test chatter {
  1    => "winiccoleglapedyodyournigfeeuhacamhttet"
  2    => "mosavwhedoyouthsoisburchrementeecakicthesetoaesmeplellasstese"
  3    => "gotanthaytblchifrasoldmeuemecoloobigcoksstsulcrnewextdookrapaiednts"
  4    => "dantuthecemisefirrnstndthetayoumulkrshosieselbcpilatnchdowowersn"
  5    => "alwstwhaysnevreaerildtrulstthohavtheebutefoenldyodinsurlerletpategesrsg"
  6    => "sluremgsembfrerogouatrsewasevthsintratgeeerallyhothrounniusedeghtser"
  7    => "tsthisomshewcieotyingonemeefintthdingastetsjuslotheneswiestpurtplmochelveyd"
  8    => "fidusougratnandlmaklymarkeghoesptquistehathimtethaverssynetspoawfjaezeuolzznjob"
  9    => "plsimisgneseddtheeatthehsmeeosoleanlasltookopssleatnineetodnogrtoraiaynmverous"
  10   => "mheeanetbesyoreyocountrepwamearntynetwseneggsthantdhiigcofsehbofeeysreuanr"
  11   => "nethcomedelefoveesquetenmortheforcahaslunlerreuphsalchftillt"
  1000 => "ourboubdrgevhtrtwoeumbaenbywasadthencaectestogdsoatmouresletidmenised"
}
