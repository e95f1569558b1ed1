// Eases the picture toward the scene. The game never waits for it.
import ../party { PartyId }
import ./geometry { Area, Point, ease, mix }
import ./scene { Scene }

// `away` goes from 0 to 1 as a letter leaves the ribbon, and `raised` as it's lit.
pub data Sprite { at: Point, away: F64 = 0.0, raised: F64 = 0.0 }

// One row of the ribbon.
pub data Band { area: Area, opacity: F64 }

// How a guest stands. `talking` and `turn` go from 0 to 1, and `seconds` is the guest's own clock.
pub data Pose { seconds: F64, talking: F64 = 1.0, turn: F64 = 0.0 }

pub fn Pose.is_facing(self) -> Bool { @turn > 0.5 }

// `seconds` is the clock for everything that sways or twinkles, and `since_win` for the finale.
pub data Motion {
  party_id: PartyId,
  sprites: List<Sprite>,
  bands: List<Band>,
  poses: List<Pose>,
  seconds: F64 = 0.0,
  since_win: F64 = 0.0,
  noise: F64 = 1.0,
}

// A step as long as this brings everything to rest.
const long_enough = 60.0

pub fn Motion.new(scene: Scene) -> Motion {
  var motion = Motion {
    party_id: scene.party.id,
    sprites: List.filled_by(scene.tiles.size, place => Sprite { at: scene.home_of(place) }),
    bands: scene.folds.rows(scene.tiles.size).map(area => Band { area, opacity: 1.0 }),
    poses: List.filled_by(scene.seats.size, speaker => Pose { seconds: F64(speaker) * 2.3 }),
  }

  motion.settle(scene, [])
  motion
}

// Whether this has the scene's letters and rows, which another party or another size may change.
pub fn Motion.suits(self, scene: Scene) -> Bool {
  @party_id == scene.party.id and @bands.size == scene.folds.rows(scene.tiles.size).size
}

pub fn Motion.settle(edit self, scene: Scene, lit: [Int]) { @follow(scene, lit, long_enough) }

pub fn Motion.advance(edit self, scene: Scene, lit: [Int], seconds: F64) {
  @seconds += seconds
  for edit pose in @poses { pose.seconds += seconds }
  @follow(scene, lit, seconds)
}

fn Motion.follow(edit self, scene: Scene, lit: [Int], seconds: F64) {
  glide = share_covered(seconds, 6.0)
  @since_win = if scene.is_won { @since_win + seconds } else { 0.0 }
  @noise = mix(@noise, scene.noise, share_covered(seconds, 2.0))
  for place, edit sprite in @sprites {
    is_away = scene.tiles[place].whereabouts is not :on_ribbon(_)
    sprite.at = sprite.at.toward(scene.home_of(place), glide)
    sprite.away = mix(sprite.away, one_if(is_away), glide)
    sprite.raised = mix(sprite.raised, one_if(lit.has(place)), share_covered(seconds, 22.0))
  }

  for speaker, edit pose in @poses {
    pose.talking = mix(pose.talking, one_if(scene.is_talking(speaker)), glide)

    // They turn around one by one, with the friend last.
    cue = if speaker == scene.party.friend_seat() { 1.4 } else { 0.4 + F64(speaker) * 0.2 }
    pose.turn = ease(@since_win, cue, cue + 0.6)
  }

  for row, edit band in @bands {
    target = scene.rows.get(row) else band.area
    middle = band.area.middle().toward(target.middle(), glide)
    band.area = Area.around(middle, mix(band.area.width, target.width, glide), target.height)
    band.opacity = mix(band.opacity, one_if(row < scene.rows.size), glide)
  }
}

// How much of the remaining distance to cover, so that the speed is the same at any frame rate.
fn share_covered(seconds: F64, rate: F64) -> F64 { 1.0 - (-seconds * rate).exp() }

fn one_if(condition: Bool) -> F64 {
  if condition { 1.0 } else { 0.0 }
}
