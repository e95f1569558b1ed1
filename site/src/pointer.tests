import test_tabs { BrowserTab, css }

import ./helpers {
  click_at, hall_words, lift, open_party, pick_letters, scene_in, status, store_save, stored_save,
}
import ./scene/geometry { Point }
import ./scene/scene { Scene, Target }

with test_tabs

test "tapped letters spell a word from left to right, and a second tap takes one out" {
  tab = open_party()
  tab.resize(each(390, 1280), 800)
  lift(tab, "wipe")

  // The ribbon now begins "niccoleglad".
  cells = scene_in(tab, 1, [:lift("wipe")]).cells
  for position in [6, 0, 1, 5, 2] { click_at(tab, cells[position].middle()) }
  expect tab.value(css("#word")) == "nicle"
  click_at(tab, cells[5].middle())
  tab.click("Lift")
  expect status(tab) == "Yuki said “nice”. The room gets a little quieter."
}

test "typing and tapping can be mixed, and Enter lifts the word" {
  tab = open_party()
  tab.type(css("#word"), "gla")
  click_at(tab, scene_in(tab, 1, []).cells[14].middle())
  tab.press("enter")
  expect status(tab) == "Wren said “glad”. The room gets a little quieter."
}

test "leaning in gives away letters, and costs stars" {
  set_time_limit(120s)
  tab = open_party()
  click_at(tab, scene_in(tab, 1, []).seats[1].bubble.middle())
  expect status(tab) == "You lean toward Wren, and catch the letter “g”."
  tab.click("Lean in")
  tab.click("Lean in")
  expect tab.is_visible("Otto, on the doormat: wi(4 letters) (4 letters) (4 letters)")
  lift(tab, hall_words)
  expect tab.texts(css(".score")) == ["★★☆ 3 hints, 0 misheard words put back"]
}

test "a tap that just misses the ribbon doesn't cost a hint" {
  tab = open_party()
  before = status(tab)
  scene = scene_in(tab, 1, [])
  click_at(tab, Point { x: scene.seats[1].waist.x, y: scene.rows[0].top - 40.0 })
  expect status(tab) == before and tab.value(css("#word")) == ""
}

// A point on each thing that can be clicked, found by sweeping the canvas.
fn targets_in(scene: Scene) -> Map<Target, Point> {
  var targets = Map<Target, Point>()
  for y in 0..660 by 10 {
    for x in 0..720 by 10 {
      point = Point { x: F64(x), y: F64(y) }
      if scene.target_at(point) is some(target) { targets[target] = point }
    }
  }

  targets
}

fn use_keys_for(tab: BrowserTab, scene: Scene, target: Target) {
  match target {
    :letter(place) => {
      :on_ribbon(position) = scene.tiles[place].whereabouts else panic("it has been lifted")
      pick_letters(tab, [position + 1])
    }
    :guest(speaker) => {
      for _ in speaker..scene.seats.size { tab.press("shift+tab") }
      tab.press("enter")
    }
  }
}

test "the keyboard can do whatever a click on the canvas does" {
  set_time_limit(120s)
  tab = open_party()

  // This leaves each guest one word, so that there are fewer letters to try.
  moves = ["glad", "came", "nice", "night", "wipe", "feet"]
  lift(tab, moves.join(" "))
  save = stored_save(tab)
  scene = scene_in(tab, 1, moves.map(word => :lift(word)))
  targets = targets_in(scene)
  expect targets.size == scene.cells.size + 4
  for target, point in targets {
    screens = [true, false].map(uses_mouse => {
      store_save(tab, save)
      tab.press_in(css("#word"), "escape")
      if uses_mouse { click_at(tab, point) } else { use_keys_for(tab, scene, target) }
      tab.screen()
    })

    expect screens[0] == screens[1]
  }
}
