// What's saved. A game is kept as its moves and is replayed, so no save can break the rules.
import json { Json }

import ./game { Move, Stars }
import ./party { PartyNumber }

// `best` is 0 until the party has been won.
pub data Visit { moves: List<Move> = [], best: Stars = 0 }
Visit is Json

pub data Progress { current: PartyNumber = 1, visits: Map<Int, Visit> = Map() }
Progress is Json

pub fn Progress.visit(self, number: Int) -> Visit { @visits.get(number) else Visit {} }

// `stars` is what the move earned, which is 0 unless it won.
pub fn Progress.record(edit self, number: Int, move: Move, stars: Stars) {
  claim @visit(number).best == max(stars, old @visit(number).best)
  claim every other: Int { other == number or @visit(other) == (old self).visit(other) }

  edit visit = @visits.get_or_insert(number, Visit {})
  visit.moves.push(move)
  visit.best = max(visit.best, stars)
}

pub fn Progress.start_over(edit self, number: Int) {
  claim @visit(number).moves.is_empty() and @visit(number).best == old @visit(number).best
  claim every other: Int { other == number or @visit(other) == (old self).visit(other) }

  if edit @visits.get(number) is some(visit) { visit.moves.clear() }
}

// The first party after `number` that hasn't been won.
pub fn Progress.first_unwon_after(self, number: PartyNumber) -> PartyNumber {
  var next = number + 1
  while @visit(next).best > 0 { next += 1 }
  next
}
