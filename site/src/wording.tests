import ./dealing { deal, deal_sent }
import ./game { Move, replay }
import ./helpers { homecoming, link_to }
import ./script { Room }

// What the page says about the last of these moves, in the hall.
fn message_after(moves: [Move]) -> Text {
  var game = replay(deal(1), moves[..moves.size - 1])
  outcome = game.play(moves[moves.size - 1])
  describe(outcome, game)
}

test "a word whose letters are gone is told apart from the word that took them" {
  expect message_after([:lift("win"), :lift("wipe")])
    == "Somebody did say “wipe”, but “win” has some of its letters. Put that back first."
  expect message_after([:lift("ice"), :lift("fee"), :lift("nice")])
    == "“nice” was said, but “ice” has some of its letters, so it took others. Try putting both back."
}

test "a word that has been heard is never called one that nobody said" {
  expect message_after([:lift("glad"), :lift("glad")]) == "You’ve already lifted “glad”."

  // The second one takes two letters each from "night" and "came".
  expect message_after([:lift("nice"), :lift("nice")])
    == "You’ve already heard “nice”, and this one is an accident. 5 letters are stranded."
}

test "a greeting is a word like any other, in the evening's rooms" {
  var kitchen = replay(deal(2), [])
  expect kitchen.play(:lift("christmas")) == :accident("christmas")
  expect kitchen.ribbon.remaining().size == 52 and kitchen.stranded_count() == 21
  expect message_after([:lift("christmas")])
    == "“christmas” doesn’t appear in order along the ribbon."
}

test "a guest with nothing left to give is named" {
  expect message_after([:lift("nice"), :lift("hat"), :lean_in(3)])
    == "There’s nothing more to catch from Yuki just now."
}

test "a bubble reads out the hinted start of each word, and no more" {
  game = replay(deal(1), [:lean_in(1), :lean_in(1), :lift("glad"), :lean_in(1), :put_back(0)])
  expect bubble(game, 1) == "Wren, on seeing you: gl(4 letters) y(3 letters) (4 letters)"
}

test "a sender is named, and their given words are read out in their places, but are never hints" {
  var game = replay(deal_sent(link_to(homecoming)), [])
  sam = game.party.friend_seat()
  expect prompt(game).starts_with("Your friend Sam is being drowned out.")
  expect bubble(game, sam) == "Sam, on a question: I'm (4 letters) at 7, José!"
  for letter in ["h", "o", "m", "e"] {
    outcome = game.play(:lean_in(sam))
    expect describe(outcome, game) == "You lean toward Sam, and catch the letter “{letter}”."
  }

  expect game.play(:lean_in(sam)) == :no_hint(sam) and game.slips() == 4
  for word in copy game.ribbon.spoken { _ = game.play(:lift(word.text)) }
  expect game.stars() == 2
  expect victory(game) == "The room falls quiet. Sam turns around: “I'm HOME at 7, José!”"
  expect bubble(game, sam) == "Sam, on a question: I'm HOME at 7, José!"
}

test "punctuation stays with a hidden word, whether or not that has been heard" {
  party = deal_sent(link_to("Yes, I said YES!?"))
  game = replay(party, [:lift("said"), :lean_in(party.friend_seat())])
  expect bubble(game, party.friend_seat())
    == "Sam, on a question: y(3 letters), I said (3 letters)!?"
}

test "in any room, a sent party opens by naming its sender and saying to type a word" {
  opening = prompt(replay(deal_sent(link_to(homecoming, each(Room.all))), []))
  expect opening.contains("Sam") and opening.lower_ascii().contains("type a word")
}

test "a sent Hall says to follow a color, and the evening's later rooms say what has changed" {
  expect prompt(replay(deal_sent(link_to(homecoming, :hall)), []))
    == "Your friend Sam is being drowned out. Follow one color along the ribbon, and type a word it spells."
  expect prompt(replay(deal(each(2..=11)), []))
    == "Only some letters show whose they are. Each word that you lift brings out more."
}
