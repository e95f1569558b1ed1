// Reads the canvas back, and compares it with answers that were worked out by hand.
import test_tabs { BrowserTab, css, wait }

import ./dealing { deal_sent }
import ./game { replay }
import ./helpers { address_of, go_to, hall_words, homecoming, lift, link_to, open_party, scene_in }
import ./scene/geometry { Area, Point }
import ./scene/scene { Scene }
import ./scene/seats { Seat, head_height }

with test_tabs

// Gold, coral, teal and violet are the voices. Then come stranded, lit, unclear and paper.
table code_of(hex: Str) -> Str {
  "ffcb47" => "G"
  "ff8f7e" => "C"
  "5fd6c1" => "T"
  "b9a0ff" => "V"
  "c2263f" => "!"
  "2a1b33" => "*"
  "ebdfcb" => "."
  "f8efdf" => " "
  else     => "?"
}

fn hex_at(tab: BrowserTab, point: Point) -> Text {
  color = tab.color_at(css("canvas"), point.x, point.y)
  color.r.hex(2) + color.g.hex(2) + color.b.hex(2)
}

// With reduced motion nothing sways, though the ribbon keeps its curve.
fn open_still() -> BrowserTab {
  tab = open_party()
  tab.set_reduced_motion(true)
  tab
}

// A tile may be raised or tilted, so any one point could be on its edge. Two of three must agree.
fn tile_color(tab: BrowserTab, cell: Area) -> Text {
  (x, y) = (cell.left + cell.width * 0.14, cell.middle().y)
  colors = [-0.38, 0.0, 0.28].map(drop => hex_at(tab, Point { x, y: y + cell.width * drop }))
  agreed = colors.first_where(color => colors.count(other => other == color) >= 2) else return "?"
  code_of(agreed)
}

fn tile_colors(tab: BrowserTab, scene: Scene, count: Int) -> Text {
  scene.cells[..count].map(cell => tile_color(tab, cell)).join("")
}

test "each tile has its speaker's color, unless it's lit or stranded" {
  set_time_limit(120s)
  tab = open_still()
  expect tile_colors(tab, scene_in(tab, 1, []), 39) == "VVCCCTTTCGGGVVGVVTGGVVTTTVVVGCCGGGTTVGC"
  tab.type(css("#word"), "nice")
  expect tile_colors(tab, scene_in(tab, 1, []), 12) == "VV***TTT*GGG"
  lift(tab, "win")
  expect tile_colors(tab, scene_in(tab, 1, [:lift("win")]), 12) == "!!TTT!GGG!!G"
}

test "a quieter room shows more colors" {
  tab = open_still()
  go_to(tab, "The Kitchen")

  // The ribbon begins "mo sav wh ed o".
  expect tile_colors(tab, scene_in(tab, 2, []), 10) == "VVG.GTTG.T"
  lift(tab, "cheese")
  expect tile_colors(tab, scene_in(tab, 2, [:lift("cheese")]), 10) == "VVGGGTTG.T"
}

// Whether there's any ink across the middle of a blank.
fn is_written(tab: BrowserTab, seat: Seat, offset: Int) -> Bool {
  at = seat.blanks[offset]
  [-3.0, -1.0, 1.0, 3.0].any(x => code_of(hex_at(tab, Point { x: at.x + x, y: at.y })) != " ")
}

test "a heard word is written in its own blanks" {
  tab = open_still()
  lift(tab, "you")
  wren = scene_in(tab, 1, []).seats[1]
  expect [0, 3, 5, 6, 7, 9, 12].filter(offset => is_written(tab, wren, offset)) == [5, 6, 7]
}

test "a sender's bubble is gold, and has what's given but not what's hidden" {
  tab = open_still()
  party = deal_sent(link_to(homecoming))
  tab.visit(address_of(link_to(homecoming)))
  wait(2s)
  canvas = tab.bounding_box(css("canvas"))
  sam = Scene(replay(party, []), canvas.width, canvas.height).seats[party.friend_seat()]
  expect code_of(hex_at(tab, Point { x: sam.bubble.right() - 8.0, y: sam.bubble.top + 8.0 })) == "G"
  expect [0, 1, 2, 3].all(offset => not is_written(tab, sam, offset))
  for given in sam.given {
    points = List.filled_by(12, i => Point { ..given.middle, x: given.middle.x + F64(i - 6) })
    expect points.any(point => code_of(hex_at(tab, point)) != " ")
  }

  lift(tab, "home")
  wait(2s)
  expect sam.given.size == 3 and [0, 1, 2, 3].all(offset => is_written(tab, sam, offset))
}

// The color at each guest's chin, which is hair until they turn around.
fn chins(tab: BrowserTab, scene: Scene) -> List<Text> {
  scene.seats.map(seat => {
    hex_at(tab, Point { x: seat.waist.x, y: seat.waist.y - (head_height - 39.0) * seat.scale })
  })
}

test "only the last word turns the guests around and unrolls the golden ribbon" {
  set_time_limit(120s)
  tab = open_still()
  lift(tab, hall_words.replace(" feet", ""))
  scene = scene_in(tab, 1, [])
  on_banner = Point { x: scene.width / 2.0 + 100.0, y: scene.folds.area.middle().y - 28.0 }
  expect chins(tab, scene) == ["cfc8c4", "a8452a", "d2a04c", "1f2138"]
  expect code_of(hex_at(tab, on_banner)) != "G"
  lift(tab, "feet")
  wait(2s)

  // Wren's skin has its own color, and the others' is dimmed by 36%, outside the spotlight.
  expect chins(tab, scene) == ["a17b72", "f2c29b", "a38375", "a28978"]
  expect code_of(hex_at(tab, on_banner)) == "G"
}
