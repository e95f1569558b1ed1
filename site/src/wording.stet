// What the page says about each party and each move.
import ./game { Game, Outcome }
import ./note { Field, Problem }
import ./party { PartyId, rooms_in_evening }
import ./word { Word }

pub const damaged_link = "That link is damaged, so you’re still in the room that you were in."
pub const unread_save = "Your saved games couldn’t be read, so the evening starts afresh."
pub const unread_save_and_damaged_link = "{unread_save} That link is damaged, too."

pub fn title(id: PartyId) -> Text {
  match id {
    :sent(link) => "From {link.note.name}"
    :numbered(number) if id.is_after_party() => "After-party {number - rooms_in_evening}"
    :numbered(_) => id.room().title
  }
}

pub fn hour(id: PartyId) -> Str {
  if id.is_after_party() { "later" } else { id.room().hour }
}

pub fn describe(outcome: Outcome, game: Game) -> Text {
  match outcome {
    :heard(text, speaker) => "{name(game, speaker)} said “{text}”. The room gets a little quieter."
    :part_of_word(text) => "“{text}” is only part of somebody’s word. {stranding(game)}"
    :wrong_letters(text, other) => "“{text}” was said, but “{other}” has some of its letters, so it took others. Try putting both back."
    :said_with_others(text) => "“{text}” was said, but with other letters. {stranding(game)}"
    :accident(text) if game.ribbon.spoken.any(word => word.text == text) =>
      "You’ve already heard “{text}”, and this one is an accident. {stranding(game)}"
    :accident(text) => "“{text}” is there, but nobody said it. {stranding(game)}"
    :too_short => "Words have three letters or more."
    :not_a_word(text) => "“{text}” isn’t in the word list."
    :not_in_order(text) => "“{text}” doesn’t appear in order along the ribbon."
    :already_lifted(text) => "You’ve already lifted “{text}”."
    :blocked(text, other) =>
      "Somebody did say “{text}”, but “{other}” has some of its letters. Put that back first."
    :letters_gone => "Some of those letters have already been lifted."
    :returned(text) => "“{text}” is back on the ribbon."
    :hinted(speaker, char) =>
      "You lean toward {name(game, speaker)}, and catch the letter “{Char(char)}”."
    :no_hint(speaker) => "There’s nothing more to catch from {name(game, speaker)} just now."
    :ignored => prompt(game)
  }
}

// What the page says before there's a move to describe.
pub fn prompt(game: Game) -> Text {
  if game.stranded_count() > 0 { return "{stranding(game)} Carry on, or put a word back." }
  if game.party.room.clarity == 100 {
    return "Your friend {friend(game)} is being drowned out. Follow one color along the ribbon, and type a word it spells."
  }

  // Someone who has been sent a link may never have seen the hall.
  if game.party.id is :sent(_) {
    return "Your friend {friend(game)} is being drowned out. Type a word that runs left to right along the ribbon."
  }

  "Only some letters show whose they are. Each word that you lift brings out more."
}

pub fn victory(game: Game) -> Text {
  is_own_way = game.ribbon.lifted.any(word => game.speaker_of(word) is none)
  opening = if is_own_way { "You cleared it your own way!" } else { "The room falls quiet." }
  "{opening} {friend(game)} turns around: “{game.party.friend().sentence}”"
}

pub fn score(game: Game) -> Text {
  hints = game.hinted.size.with_noun("hint", "hints")
  "{hints}, {game.retractions.with_noun("misheard word", "misheard words")} put back"
}

// Why the form makes no link.
pub fn problem(field: Field, found: Problem) -> Text {
  what = if field == :sender { "name" } else { field.name }
  match found {
    :empty => "The {what} can’t be blank."
    :too_long(count) => "The {what} has {count} characters, and the most is {field.limit}."
    :does_not_print => "The {what} has a character that doesn’t print."
    :hides_nothing => "The remark hides nothing. It needs a word that’s in the game’s list."
  }
}

// A guest's speech bubble, for those who can't see the canvas.
pub fn bubble(game: Game, speaker: Int) -> Text {
  spoken = game.party.words_of(speaker)
  var words = List<Text>(), next = 0
  for piece in game.party.guests[speaker].pieces {
    if piece.hidden.is_empty() {
      words.push(piece.after)
    } else {
      middle = if game.is_won() { piece.hidden } else { blanks(game, spoken[next]) }
      words.push(piece.before + middle + piece.after)
      next += 1
    }
  }

  "{name(game, speaker)}, on {game.party.guests[speaker].remark.topic}: {words.join(" ")}"
}

fn blanks(game: Game, word: Word) -> Text {
  if game.ribbon.lifted.has(word) { return word.text }
  known = word.places.count(place => game.hinted.has(place))
  "{word.text[..known]}({word.text.size} letters)"
}

// A letter's tile, for those who can't see the canvas.
pub fn tile(game: Game, place: Int) -> Text {
  letter = game.party.letters[place]
  whose = if game.is_clear(place) { ", {name(game, letter.speaker)}’s" } else { "" }
  state = if game.ribbon.is_stranded(place) { ", stranded" } else { "" }
  "{Char(letter.char)}{whose}{state}"
}

fn name(game: Game, speaker: Int) -> Text { game.party.guests[speaker].name }

fn friend(game: Game) -> Text { game.party.friend().name }

fn stranding(game: Game) -> Text {
  match game.stranded_count() {
    0 => "No letters are stranded."
    1 => "1 letter is stranded."
    count => "{count} letters are stranded."
  }
}
