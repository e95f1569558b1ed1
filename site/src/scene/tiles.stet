// What the picture needs to know about each letter. It's worked out once for each move.
import ../game { Game }
import ../guest { Voice }

// A letter on the ribbon has a position among those that are left. One that's heard goes to its
// speaker, and one that's misheard falls to the floor.
pub type Whereabouts = on_ribbon(position: Int) | heard | misheard

pub data Tile {
  char: u8,
  voice: Voice,
  whereabouts: Whereabouts,
  is_clear: Bool,
  is_hinted: Bool,
  is_stranded: Bool,
}

// There's a tile for each place on the ribbon.
pub fn tiles_of(game: Game) -> List<Tile> {
  remaining = game.ribbon.remaining()
  List.filled_by(game.party.letters.size, place => {
    letter = game.party.letters[place]
    Tile {
      char: letter.char,
      voice: game.party.guests[letter.speaker].voice,
      whereabouts: whereabouts_of(game, remaining, place),
      is_clear: game.is_clear(place),
      is_hinted: game.hinted.has(place),
      is_stranded: game.ribbon.is_stranded(place),
    }
  })
}

fn whereabouts_of(game: Game, remaining: [Int], place: Int) -> Whereabouts {
  if remaining.find(place) is some(position) { return :on_ribbon(position) }
  is_heard =
    game.ribbon.lifted.any(word => word.places.has(place) and game.speaker_of(word) is not none)

  // However the ribbon was cleared, a win shows what everyone really said.
  if is_heard or remaining.is_empty() { :heard } else { :misheard }
}
