// What's saved. A game is kept as its moves and is replayed, so no save can break the rules.
import json { Json }

import ./game { Game, Move, Outcome, Stars, replay, replay_goes_on }
import ./party { PartyNumber, deal, rooms_in_evening }

// `best` is 0 until the party has been won.
pub data Visit { moves: List<Move> = [], best: Stars = 0 }
Visit is Json

pub type Progress { pub readonly current: PartyNumber = 1, visits: Map<Int, Visit> = Map() }
  // Nothing lowers a room's best stars.
  claim every method {
    every number: Int { @visit(number).best >= (old self).visit(number).best }
  }
  // Nothing takes a move away from a game that hasn't been won.
  claim every method {
    every number: PartyNumber {
      @visit(number).moves.starts_with((old self).visit(number).moves)
        or (old self).game(number).is_won()
    }
  }

pub Progress is Json

pub fn Progress.new() -> Progress { Progress {} }

// A save reads back as it was written.
pub proof fn reads_back(progress: Progress) {
  claim json.try_decode<Progress>(json.encode(progress)) == progress
}

pub fn Progress.visit(self, number: Int) -> Visit { @visits.get(number) else Visit {} }

pub fn Progress.game(self, number: PartyNumber) -> Game {
  claim result.party.id == :numbered(number)

  replay(deal(number), @visit(number).moves)
}

// Plays a move in one room's saved game, and keeps it if it took effect.
pub fn Progress.play(edit self, number: PartyNumber, move: Move) -> Outcome {
  spec before = old self
  spec played = before.game(number).after(move)

  // Replaying the saved moves gives the game that was played.
  claim if @game(number) returns replayed { replayed == played }
  claim if result.took_effect() {
    @visit(number).moves == before.visit(number).moves + [move]
      and @visit(number).best == max(before.visit(number).best, played.stars())
  } else {
    identical(self, before)
  }

  claim every other: Int { other == number or @visit(other) == before.visit(other) }
  claim @current == before.current

  var game = @game(number)
  outcome = game.play(move)
  if outcome.took_effect() {
    @record(number, move, game.stars())
    prove @visit(number).moves[..@visit(number).moves.size - 1] == before.visit(number).moves
    proof replay_goes_on(deal(number), @visit(number).moves)
  }

  outcome
}

// `stars` is what the move earned, which is 0 unless it won.
fn Progress.record(edit self, number: Int, move: Move, stars: Stars) {
  claim @visit(number).moves == old @visit(number).moves + [move]
  claim @visit(number).best == max(stars, old @visit(number).best)
  claim every other: Int { other == number or @visit(other) == (old self).visit(other) }

  edit visit = @visits.get_or_insert(number, Visit {})
  visit.moves.push(move)
  visit.best = max(visit.best, stars)
}

pub fn Progress.go_to(edit self, number: PartyNumber) {
  claim @current == number and identical(@visits, old @visits)

  @current = number
}

// Only a won game starts over. A tab that's behind can ask after another has begun a new one.
pub fn Progress.start_over(edit self, number: PartyNumber) {
  claim @current == old @current and @visit(number).best == old @visit(number).best
  claim if (old self).game(number).is_won() { @visit(number).moves.is_empty() }
  claim every other: Int { other == number or @visit(other) == (old self).visit(other) }

  if not @game(number).is_won() { return }
  if edit @visits.get(number) is some(visit) { visit.moves.clear() }
}

// The first party after `number` that hasn't been won.
pub fn Progress.first_unwon_after(self, number: PartyNumber) -> PartyNumber {
  claim result > number and @visit(result).best == 0
  claim every skipped in number + 1..result { @visit(skipped).best > 0 }

  var next = number + 1
  while @visit(next).best > 0 { next += 1 }
  next
}

// The rooms that the player can choose from, in order.
pub fn Progress.rooms(self) -> List<PartyNumber> {
  // No moves or stars are ever out of reach.
  claim every number: PartyNumber {
    if @visit(number) != Visit {} { result.has(number) }
  }

  claim every number in 1..=rooms_in_evening { result.has(number) }
  claim result.has(@first_unwon_after(rooms_in_evening))

  var numbers = List<PartyNumber>()
  for number in 1..=rooms_in_evening { numbers.push(number) }
  for number, _ in @visits {
    if number > rooms_in_evening { numbers.push(number) }
  }

  next = @first_unwon_after(rooms_in_evening)
  if not numbers.has(next) { numbers.push(next) }
  numbers.sorted()
}
