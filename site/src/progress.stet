// What's saved. A game is kept as its moves and is replayed, so no save can break the rules.
import json { Json }

import ./dealing { party_of }
import ./game { Game, Move, Outcome, Stars, replay, replay_goes_on }
import ./link { Link }
import ./party { PartyId, PartyNumber, rooms_in_evening }

// `best` is 0 until the party has been won.
pub data Visit { moves: List<Move> = [], best: Stars = 0 }
Visit is Json

// `sent` has each party that has been opened from a link, by its code and oldest first. While one
// of them is showing, `current` is the room to go back to. `is_afresh` says that this took the
// place of a save that couldn't be read, and that the page is still to warn of that.
pub type Progress {
  pub readonly current: PartyNumber = 1,
  visits: Map<Int, Visit> = Map(),
  current_code: Text? = none,
  sent: Map<Text, Visit> = Map(),
  pub readonly is_afresh: Bool = false,
}
  // Nothing lowers a party's best stars.
  claim every method {
    every id: PartyId { @visit(id).best >= (old self).visit(id).best }
  }
  // Nothing takes a move away from a game that hasn't been won.
  claim every method {
    every id: PartyId {
      @visit(id).moves.starts_with((old self).visit(id).moves) or (old self).game(id).is_won()
    }
  }
  // Nothing takes a sent party off the list, or changes its place there.
  claim every method { @sent.keys().starts_with((old @sent).keys()) }

pub Progress is Json

pub fn Progress.new() -> Progress { Progress {} }

// A save reads back as it was written.
pub proof fn reads_back(progress: Progress) {
  claim json.try_decode<Progress>(json.encode(progress)) == progress
}

pub fn Progress.set_afresh(edit self, is_afresh: Bool) { @is_afresh = is_afresh }

pub fn Progress.showing(self) -> PartyId {
  if @current_code is some(code) and Link.read(code) is some(link) { return :sent(link) }
  :numbered(@current)
}

pub fn Progress.visit(self, id: PartyId) -> Visit {
  match id {
    :numbered(number) => @visits.get(number) else Visit {}
    :sent(link) => @sent.get(link.code) else Visit {}
  }
}

pub fn Progress.game(self, id: PartyId) -> Game {
  claim result.party.id == id

  replay(party_of(id), @visit(id).moves)
}

// Plays a move in one party's saved game, and keeps it if it took effect.
pub fn Progress.play(edit self, id: PartyId, move: Move) -> Outcome {
  spec before = old self
  spec played = before.game(id).after(move)

  // Replaying the saved moves gives the game that was played.
  claim if @game(id) returns replayed { replayed == played }
  claim if result.took_effect() {
    @visit(id).moves == before.visit(id).moves + [move]
      and @visit(id).best == max(before.visit(id).best, played.stars())
  } else {
    identical(self, before)
  }

  claim every other: PartyId { other == id or @visit(other) == before.visit(other) }
  claim @current == before.current and @current_code == before.current_code

  var game = @game(id)
  outcome = game.play(move)
  if outcome.took_effect() {
    @record(id, move, game.stars())
    proof replay_goes_on(party_of(id), @visit(id).moves)
  }

  outcome
}

// `stars` is what the move earned, which is 0 unless it won.
fn Progress.record(edit self, id: PartyId, move: Move, stars: Stars) {
  claim @visit(id).moves == old @visit(id).moves + [move]
  claim @visit(id).best == max(stars, old @visit(id).best)
  claim every other: PartyId { other == id or @visit(other) == (old self).visit(other) }

  edit visit = match id {
    :numbered(number) => @visits.get_or_insert(number, Visit {})
    :sent(link) => @sent.get_or_insert(link.code, Visit {})
  }

  visit.moves.push(move)
  visit.best = max(visit.best, stars)
}

// This is also how a link is opened.
pub fn Progress.go_to(edit self, id: PartyId) {
  claim @showing() == id and identical(@visits, old @visits)
  claim every other: PartyId { @visit(other) == (old self).visit(other) }
  claim if id is :sent(link) { @current == old @current and @sent.has(link.code) }

  match id {
    :numbered(number) => {
      @current = number
      @current_code = none
    }
    :sent(link) => {
      @current_code = link.code
      if not @sent.has(link.code) { @sent[link.code] = Visit {} }
    }
  }
}

// Puts the links that have these codes on the list, if they aren't there.
pub fn Progress.list(edit self, codes: [Text]) {
  claim every code in codes { @sent.has(code) }
  claim every id: PartyId { @visit(id) == (old self).visit(id) }
  claim identical(self, Progress { ..old self, sent: @sent })

  for code in codes {
    if not @sent.has(code) { @sent[code] = Visit {} }
  }
}

// Only a won game starts over. A tab that's behind can ask after another has begun a new one.
pub fn Progress.start_over(edit self, id: PartyId) {
  claim @current == old @current and @current_code == old @current_code
  claim @visit(id).best == old @visit(id).best
  claim if (old self).game(id).is_won() { @visit(id).moves.is_empty() }
  claim every other: PartyId { other == id or @visit(other) == (old self).visit(other) }

  if not @game(id).is_won() { return }
  match id {
    :numbered(number) => if edit @visits.get(number) is some(visit) { visit.moves.clear() }
    :sent(link) => if edit @sent.get(link.code) is some(visit) { visit.moves.clear() }
  }
}

// The first party after `number` that hasn't been won.
pub fn Progress.first_unwon_after(self, number: PartyNumber) -> PartyNumber {
  claim result > number and @visit(:numbered(result)).best == 0
  claim every skipped: PartyNumber {
    if number < skipped < result { @visit(:numbered(skipped)).best > 0 }
  }

  var next = number + 1
  while @visit(:numbered(next)).best > 0 { next += 1 }
  next
}

// The rooms that the player can choose from, in order.
pub fn Progress.rooms(self) -> List<PartyNumber> {
  // No moves or stars are ever out of reach.
  claim every number: PartyNumber {
    if @visit(:numbered(number)) != Visit {} { result.has(number) }
  }

  claim every number in 1..=rooms_in_evening { result.has(number) }
  claim result.has(@first_unwon_after(rooms_in_evening))

  var numbers = List<PartyNumber>()
  for number in 1..=rooms_in_evening { numbers.push(number) }
  for number, _ in @visits {
    if number > rooms_in_evening { numbers.push(number) }
  }

  next = @first_unwon_after(rooms_in_evening)
  if not numbers.has(next) { numbers.push(next) }
  numbers.sorted()
}

// The parties that have been opened from links, with the one that was first opened last.
pub fn Progress.links(self) -> List<Link> {
  claim every link in result { @sent.has(link.code) }
  claim every link: Link {
    if @sent.has(link.code) { result.has(link) }
  }

  @sent.keys().filter_map(code => Link.read(code)).reversed()
}
