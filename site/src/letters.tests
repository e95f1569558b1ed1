import json
import test_tabs { BrowserTab, css }

import ./game { Game }
import ./helpers { go_to, lift, open_party, store_save, told }
import ./party { PartyId }
import ./progress { Progress }
import ./scene/tiles { tiles_of }

with test_tabs

test "a screen reader is told which letters are stranded" {
  set_time_limit(120s)
  tab = open_party()
  lift(tab, "glad win")

  // These are letters 4, 5, 9, 13 and 14 of the fresh ribbon, with the three of "cold" among them.
  names = told(tab)
  expect names[..8] == [
    "i, Yuki’s, stranded", "c, Yuki’s, stranded", "c, Hugo’s", "o, Hugo’s", "l, Hugo’s",
    "e, Yuki’s, stranded", "p, Otto’s, stranded", "e, Otto’s, stranded",
  ]
  expect names.size == 32 and names.count(name => name.ends_with("stranded")) == 5
}

test "a screen reader is told the speakers of just the letters that show a color" {
  set_time_limit(120s)
  tab = open_party()
  go_to(tab, "The Roof")
  names = told(tab)
  expect names.size == 74
    and names.filter(name => name.size > 1) == [
      "m, Wren’s", "n, Ines’s", "e, Ines’s", "e, Zadie’s",
      "e, Wren’s", "h, Zadie’s", "e, Ines’s", "e, Mabel’s",
    ]
}

// What someone who can see the canvas reads from it. A stranded tile is red, but keeps its shape.
fn seen(game: Game) -> List<Text> {
  tiles_of(game).filter(tile => tile.whereabouts is :on_ribbon(_)).map(tile => {
    var name = "{Char(tile.char)}"
    for guest in game.party.guests {
      if tile.is_clear and guest.voice == tile.voice { name.add(", {guest.name}’s") }
    }

    if tile.is_stranded { name.add(", stranded") }
    name
  })
}

test "a screen reader is told all that the tiles show and no more, after hints and accidents" {
  set_time_limit(120s)
  id = PartyId.numbered(each(2, 7, 10, 55))
  var progress = Progress()
  progress.go_to(id)
  for speaker in 0..4 { _ = progress.play(id, :lean_in(speaker)) }
  for word in ["the", "stone", "heat", "ten"] { _ = progress.play(id, :lift(word)) }
  expect progress.game(id).stranded_count() > 0

  tab = open_party()
  store_save(tab, json.encode(progress))
  expect told(tab) == seen(progress.game(id))
}
