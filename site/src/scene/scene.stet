// Everything that a frame is painted from, apart from what's moving.
import ../game { Game }
import ../party { Party }
import ./folds { Folds }
import ./geometry { Area, Point }
import ./seats { Seat, seats_for }
import ./tiles { Tile, tiles_of }

// `rows` and `cells` are for the letters that are left, and `noise` is their share of them all.
pub data Scene {
  width: F64,
  height: F64,
  party: Party,
  tiles: List<Tile>,
  seats: List<Seat>,
  folds: Folds,
  rows: List<Area>,
  cells: List<Area>,
  noise: F64,
  is_won: Bool,
}

// The gaps between the bubbles take 20 pixels, so a canvas that's narrower than this shows just the
// left of a scene that's this wide.
const least_width = 24.0

pub fn Scene.new(game: Game, canvas_width: F64, height: F64) -> Scene {
  width = max(canvas_width, least_width)
  total = game.party.letters.size
  left = game.ribbon.remaining().size
  folds = Folds(width, height, total)
  Scene {
    width,
    height,
    party: game.party,
    tiles: tiles_of(game),
    seats: seats_for(game.party, width, folds.area.top),
    folds,
    rows: folds.rows(left),
    cells: folds.cells(left),
    noise: F64(left) / F64(total),
    is_won: game.is_won(),
  }
}

// Where a letter comes to rest.
pub fn Scene.home_of(self, place: Int) -> Point {
  letter = @party.letters[place]
  match @tiles[place].whereabouts {
    :on_ribbon(position) => @cells[position].middle()
    :heard => @seats[letter.speaker].blanks[letter.offset]
    :misheard => Point { x: @width / 2.0, y: @height + 60.0 }
  }
}

// A guest talks for as long as any of their letters are on the ribbon.
pub fn Scene.is_talking(self, speaker: Int) -> Bool {
  @tiles.any(
    tile => tile.voice == @party.guests[speaker].voice and tile.whereabouts is :on_ribbon(_)
  )
}

pub type Target = letter(place: Int) | guest(speaker: Int)

// What a click at this point is on.
pub fn Scene.target_at(self, point: Point) -> Target? {
  if @is_won { return none }
  for place, tile in @tiles {
    if tile.whereabouts is :on_ribbon(position) and @cells[position].has(point) {
      return :letter(place)
    }
  }

  :guest(try @seats.find_where(seat => seat.has(point)))
}
