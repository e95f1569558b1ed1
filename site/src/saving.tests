// A game outlasts a reload, and so does one that an earlier release saved.
import test_tabs { css }

import ./helpers {
  address_of, begin_two_games, birthday, bubble_of, go_to, hall_words, lift, link_to, open_party,
  proposal, ribbon_text, sent_rows, status, store_save, whereabouts, words_in,
}

with test_tabs

test "each room keeps its words through a reload" {
  tab = open_party()
  lift(tab, "glad win")
  go_to(tab, "The Kitchen")
  lift(tab, "cheese")
  tab.reload()
  expect tab.is_visible("55 letters left")
  tab.type(css("#word"), "toa")
  go_to(tab, "The Hall")
  expect tab.is_visible("32 letters left") and tab.is_visible("Put back win")
  expect tab.value(css("#word")) == ""
  expect status(tab) == "5 letters are stranded. Carry on, or put a word back."
}

const begun = "Sam, on a question: w(4 letters) (3 letters) marry me?"

test "a sent party is kept apart from the rooms, and its link resumes it" {
  set_time_limit(120s)
  tab = begin_two_games()
  tab.reload()
  expect bubble_of(tab, "Sam") == begun
  go_to(tab, "The Hall")
  tab.reload()
  expect whereabouts(tab) == "The Hall" and tab.is_visible("35 letters left")
  expect sent_rows(tab) == ["7 pm Sam, on a question ☆☆☆"]
  lift(tab, hall_words.replace("glad ", ""))
  expect tab.texts(css(".score")) == ["★★★ 0 hints, 0 misheard words put back"]

  tab.visit(address_of(link_to(proposal)))
  expect bubble_of(tab, "Sam") == begun and sent_rows(tab).size == 1
  tab.visit(address_of(link_to(proposal, :roof)))
  expect bubble_of(tab, "Sam") == "Sam, on a question: (4 letters) (3 letters) (5 letters) me?"
  expect sent_rows(tab) == ["dawn Sam, on a question ☆☆☆", "7 pm Sam, on a question ☆☆☆"]

  tab.click(css(".whereabouts"))
  tab.click(css(".sent button", showing: "7 pm"))
  lift(tab, words_in(link_to(proposal)).replace("marry", ""))
  expect tab.texts(css(".score")) == ["★★★ 1 hint, 0 misheard words put back"]
}

test "a save from the first release still gives its game" {
  tab = open_party()
  save = `{"current":1,"visits":[[1,{"moves":`
    + `[{"lift":"win"},{"lean_in":1},{"lift":"cold"},{"put_back":0}],"best":2}]]}`
  store_save(tab, save)
  tab.reload()
  expect ribbon_text(tab) == "winiceglapedyoyournigfeeuhacamhttet"
  expect tab.is_visible("Wren, on seeing you: g(4 letters) (3 letters) (4 letters)")
  tab.click(css(".whereabouts"))
  expect tab.texts(css(".rooms li"))[0] == "7 pm The Hall “Glad you came.” ★★☆"
}

// This link and this save were both made by the first release.
test "a game that was begun from an old link goes on, with the same words given" {
  set_time_limit(120s)
  code = "eyJuIjoiU2FtIiwidCI6ImEgcXVlc3Rpb24iLCJyIjoiSGFwcHkgYmlydGhkYXnwn46CIiwicCI6ImhhbGwi"
    + "LCJlIjowfQ30c8b6a7"
  tab = open_party()
  save = `{"current":1,"visits":[],"current_code":null,`
    + `"sent":{"CODE":{"moves":[{"lift":"happy"}],"best":0}}}`
  store_save(tab, save.replace("CODE", code))
  expect sent_rows(tab) == ["7 pm Sam, on a question ☆☆☆"]
  tab.visit("/#{code}")
  expect bubble_of(tab, "Sam") == "Sam, on a question: happy birthday🎂"
  expect ribbon_text(tab) == "shenocoubodldsleflepysybutsawslotheallrudaywlyg"
  expect sent_rows(tab).size == 1
}
