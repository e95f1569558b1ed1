import crc
import random

import ./dictionary { built_in }
import ./helpers { drawn_remark, first_link_to, homecoming, link_to, proposal }
import ./script { Room }

fn check_can_be_won(party: Party, seed: Int) {
  var ribbon = party.ribbon()
  var words = party.guests.flat_map(guest => guest.remark.text.words().list())
  var rng = random.new(seed)
  rng.shuffle(edit words)
  for word in words {
    expect not ribbon.is_separated()
    _ = ribbon.lift(word, built_in)
  }

  expect ribbon.is_separated()
}

test "each room of the evening is won by its guests' words, in a shuffled order" {
  check_can_be_won(deal(each(1..=10)), each(0..3))
}

test "any numbered party is won by its guests' words, in a shuffled order" (
  number: PartyNumber,
  seed: u16,
) {
  check_can_be_won(deal(number), seed)
}

test "any sent party is won by its guests' words, in a shuffled order" (
  first: u16,
  rest: List<u16>,
  room: Room,
  seed: u16,
) {
  check_can_be_won(deal_sent(link_to(drawn_remark(first, rest), room)), seed)
}

test "a party has four different guests, and the gold voice is the friend's" (number: PartyNumber) {
  party = deal(number)
  expect Set.of(party.guests.map(guest => guest.looks_like)).size == 4
  expect party.guests.all(guest => guest.name == guest.looks_like.label())
  expect Set.of(party.guests.map(guest => guest.voice)).size == 4
  expect party.friend().voice == :gold and party.friend().name == "Wren"
}

test "the evening runs from the hall to the roof, and the after-party skips the hall" {
  expect [1, 10, 11, 19, 20].map(number => deal(number).room)
    == [:hall, :roof, :kitchen, :roof, :kitchen]
  expect not deal(10).id.is_after_party() and deal(11).id.is_after_party()
}

fn chatter(number: PartyNumber) -> Text {
  deal(number).letters.map(letter => letter.char).utf8_lossy()
}

// A save is only moves, so it means something else if its party is ever dealt differently. Change
// these lines only if that's worth spoiling the games that people have in progress.
test chatter {
  1    => "winiccoleglapedyodyournigfeeuhacamhttet"
  2    => "mosavwhedoyouthsoisburchrementeecakicthesetoaesmeplellasstese"
  3    => "gotanthaytblchifrasoldmeuemecoloobigcoksstsulcrnewextdookrapaiednts"
  4    => "dantuthecemisefirrnstndthetayoumulkrshosieselbcpilatnchdowowersn"
  5    => "alwstwhaysnevreaerildtrulstthohavtheebutefoenldyodinsurlerletpategesrsg"
  6    => "sluremgsembfrerogouatrsewasevthsintratgeeerallyhothrounniusedeghtser"
  7    => "tsthisomshewcieotyingonemeefintthdingastetsjuslotheneswiestpurtplmochelveyd"
  8    => "fidusougratnandlmaklymarkeghoesptquistehathimtethaverssynetspoawfjaezeuolzznjob"
  9    => "plsimisgneseddtheeatthehsmeeosoleanlasltookopssleatnineetodnogrtoraiaynmverous"
  10   => "mheeanetbesyoreyocountrepwamearntynetwseneggsthantdhiigcofsehbofeeysreuanr"
  11   => "nethcomedelefoveesquetenmortheforcahaslunlerreuphsalchftillt"
  1000 => "ourboubdrgevhtrtwoeumbaenbywasadthencaectestogdsoatmouresletidmenised"
}

fn gold_letters(party: Party) -> Text {
  gold = party.letters.filter(letter => party.guests[letter.speaker].voice == :gold)
  gold.map(letter => letter.char).utf8_lossy()
}

test "the sender's letters are gold, and are just the hidden words" {
  (remark, letters) = each(
    (proposal, "willyoumarry"),
    (homecoming, "home"),
    ("Thank you for everything, Otto", "thankyouforeverything"),
  )

  room = each(Room.all)
  party = deal_sent(link_to(remark, room))
  expect gold_letters(party) == letters and party.room == room
  expect party.friend().name == "Sam"
}

test "three other guests make small talk, and none has the sender's name" {
  name = each("otto", "OTTO", "Zadie", "Wren")
  for room in Room.all {
    for remark in [proposal, homecoming, "hello", "good night"] {
      party = deal_sent(link_to(remark, room, name))
      names = party.guests.map(guest => guest.name.lower_ascii())
      expect Set.of(names).size == 4 and names.has(name.lower_ascii())
      expect party.guests.count(guest => script.small_talk.has(guest.remark)) == 3
    }
  }
}

fn sent_chatter(remark: Str, room: Room) -> Text {
  party = deal_sent(first_link_to(remark, room))
  names = party.guests.map(guest => guest.name)
  "{names.join(" ")} {party.chars().utf8_lossy()}"
}

// People have links, and a link always opens the same party. So these lines can't be changed.
test sent_chatter {
  proposal, :hall   => "Sam Priya Otto Yuki yocagaugnehuwirtedbotsllhthyouonemoolmarknereessadltboryot"
  homecoming, :roof => "Sam Yuki Basil Zadie thetheourbyirlodscattknopeowsnstoouhordbagooromemuscsh"
}

test "a link from the first release hides just what it did then" {
  expect sent_chatter("Happy birthday🎂", :hall)
    == "Sam Kofi Basil Zadie shenohacoubodldsleflepysybutsawsloppytheallrudaywlyg"
  expect sent_chatter("Merry Christmas!", :hall)
    == "Sam Mabel Yuki Ines trneiedoverdmoublcouevethmeentrrthgaringeshkieenglicpy"
  remark = "(Love) you, in March… or May!"
  expect gold_letters(deal_sent(first_link_to(remark))) == "youmay"
  expect sent_chatter(remark, :hall)
    == "Otto Zadie Yuki Sam brwhotheaceadtuiryoalfenneelycelivdskeemorupseestimmaymovheeinreg"
}

test "a link with marks and greetings still opens the party that it first did" {
  code = "eyJuIjoiU2FtIiwidCI6ImEgcXVlc3Rpb24iLCJyIjoi8J-OiU1lcnJ5IChDaHJpc3RtYXMpISIsInAiOiJoYWxs"
    + "IiwiZSI6MzJ9965d1862"
  party = deal_sent(Link.read(code) else panic("the link is damaged"))
  expect party.friend().sentence == "🎉Merry (Christmas)!"
    and gold_letters(party) == "merrychristmas"
  expect party.chars().utf8_lossy()
    == "onfomergomitelkpirrecethegoehomywesntchrlamiewistorkstmasssing"
}

test "a link from before a skin tone was a mark hides just what it did then" {
  code = "eyJuIjoiU2FtIiwidCI6ImEgc2VjcmV0IiwiciI6IkhhcHB5IGJpcnRoZGF58J-PvSIsInAiOiJoYWxsIiwiZSI6"
    + "MzJ9c7edd7be"
  party = deal_sent(Link.read(code) else panic("the link is damaged"))
  expect party.friend().sentence == "Happy birthday🏽" and gold_letters(party) == "happy"
  expect party.chars().utf8_lossy() == "thoueythlosattrradrubbioutrmbahawappbitsgssthiolemny"
}

test "a link that hides the word before a skin tone still opens the party that it first did" {
  code = "eyJuIjoiU2FtIiwidCI6ImEgc2VjcmV0IiwiciI6IkhhcHB5IGJpcnRoZGF58J-PvSIsInAiOiJoYWxsIiwiZSI6"
    + "MzIsInUiOiJjIn0ebf50bd3"
  party = deal_sent(Link.read(code) else panic("the link is damaged"))
  expect party.friend().sentence == "Happy birthday🏽" and gold_letters(party) == "happybirthday"
  expect party.chars().utf8_lossy()
    == "nevfohapunbladpyermesabirmondththeveevethplryanetimedakintsgey"
}

test "the small talk that links draw from is still just the same" {
  lines = script.small_talk.map(remark => "{remark.topic}: {remark.text}")
  expect crc.crc32(0, lines.join("\n")) == 548418995
}
