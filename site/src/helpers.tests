// Steps and questions that the page tests share.
import json { Json }
import test_tabs { BrowserTab, css, open_blank_tab, wait }

import ./dealing { deal, deal_sent }
import ./dictionary
import ./game { Move, Stars, replay }
import ./link { Link }
import ./note { Note }
import ./party { PartyNumber }
import ./progress { Visit }
import ./scene/folds { Folds }
import ./scene/geometry { Point }
import ./scene/scene { Scene }
import ./script { Room }

pub const hall_ribbon = "winiccoleglapedyodyournigfeeuhacamhttet"
pub const hall_words = "glad you came nice hat cold night wipe your feet"

pub const hall_prompt = "Your friend Wren is being drowned out. "
  + "Follow one color along the ribbon, and type a word it spells."

pub data Screen { width: Int, height: Int, has_touch: Bool = false }

// A small window and few frames keep the tests quick, since they paint without a GPU. `save` is
// stored before the page loads.
pub fn open_party(
  address: Str = "/",
  browser: Str = "tab",
  screen: Screen = Screen { width: 720, height: 660 },
  save: Str? = none,
) -> BrowserTab {
  tab = open_blank_tab(browser: browser)
  if screen.has_touch { tab.add_touch_screen() }
  tab.resize(screen.width, screen.height)
  tab.set_frame_rate(2)
  if save is not none { store_save(tab, save) }
  tab.visit(address)
  tab
}

pub fn lift(tab: BrowserTab, words: Str) {
  for word in words.words() {
    tab.type(css("#word"), word)
    tab.press("enter")
  }
}

pub fn go_to(tab: BrowserTab, title: Str) {
  tab.click(css(".whereabouts"))
  tab.click(css(".rooms button", showing: title))
}

pub fn ribbon_text(tab: BrowserTab) -> Text {
  tab.name_of(css("canvas")).replace("The ribbon:", "").replace(" ", "")
}

pub fn status(tab: BrowserTab) -> Text { tab.texts(css("footer [role=status]")).join(" ") }

pub fn whereabouts(tab: BrowserTab) -> Text { tab.texts(css(".whereabouts")).join("|") }

// What a screen reader is told of each letter that's left, in order.
pub fn told(tab: BrowserTab) -> List<Text> {
  List.filled_by(tab.count(css(".letter")), i => tab.name_of(css(".letter:nth-child({i + 1})")))
}

// The letters that are told to be this guest's.
pub fn letters_of(tab: BrowserTab, name: Str) -> Text {
  told(tab).filter(text => text.ends_with("{name}’s")).map(text => Text(text[..1])).join("")
}

pub fn bubble_of(tab: BrowserTab, name: Str) -> Text {
  tab.texts(css(".stage li")).filter(text => text.starts_with(name)).join("|")
}

pub fn fill_in(tab: BrowserTab, name: Str, topic: Str, remark: Str) {
  tab.type("Your name", name)
  tab.type("Topic", topic)
  tab.type("Remark", remark)
}

pub fn code_shown(tab: BrowserTab) -> Text { tab.value("Your link").cut('#').1 else "" }

pub fn sent_rows(tab: BrowserTab) -> List<Text> {
  tab.click(css(".whereabouts"))
  rows = tab.texts(css(".sent li"))
  tab.press("escape")
  rows
}

// Lets the picture come to rest, and says where things are on the canvas after these moves.
pub fn scene_in(tab: BrowserTab, number: PartyNumber, moves: [Move]) -> Scene {
  wait(2s)
  canvas = tab.bounding_box(css("canvas"))
  Scene(replay(deal(number), moves), canvas.width, canvas.height)
}

pub fn click_at(tab: BrowserTab, point: Point) {
  tab.point_at(css("canvas"), point.x, point.y)
  tab.pointer_down()
  tab.pointer_up()
}

// Taps letters in this party, which are counted from 1 along those that are left.
pub fn tap_letters(tab: BrowserTab, number: PartyNumber, letters: [Int]) {
  wait(1s)
  canvas = tab.bounding_box(css("canvas"))
  folds = Folds(canvas.width, canvas.height, deal(number).letters.size)
  cells = folds.cells(ribbon_text(tab).size)
  for letter in letters { click_at(tab, cells[letter - 1].middle()) }
}

// Picks the same letters as `tap_letters`, by the keys alone, from the field and back to it.
pub fn pick_letters(tab: BrowserTab, letters: [Int]) {
  tab.press("up")
  tab.press("home")
  var at = 1
  for letter in letters {
    for _ in at..letter { tab.press("right") }
    tab.press("space")
    at = letter
  }

  tab.press("down")
}

pub fn lifts(words: Str) -> List<Move> { words.words().list().map(word => Move.lift(word)) }

pub const unread_warning = "Your saved games couldn’t be read, so the evening starts afresh."
pub const cut_short = `{"current":1,"visits":[[1,{"mo`

// This can hold stars that its moves didn't earn, which no Progress could be brought to.
data Save is Json { current: PartyNumber, visits: Map<Int, Visit> }

pub fn save_of(current: PartyNumber, visits: [(PartyNumber, Visit)]) -> Text {
  json.encode(Save { current, visits: Map.of(visits, ((number, visit)) => (Int(number), visit)) })
}

// A save that's in this room, and has no other.
pub fn save_in(number: PartyNumber, moves: [Move], best: Stars = 0) -> Text {
  save_of(number, [(number, Visit { moves, best })])
}

// Saves as another tab would. A tab that's frozen, or in the back/forward cache, doesn't hear that.
pub fn store_save(tab: BrowserTab, save: Str?, is_heard: Bool = true) {
  tab.store(:local, "progress", save, is_heard: is_heard)
}

pub fn stored_save(tab: BrowserTab) -> Text? { tab.stored(:local, "progress") }

pub fn link_to(
  remark: Str,
  room: Room = :hall,
  name: Str = "Sam",
  topic: Str = "a question",
) -> Link {
  Link.to(Note(name, topic, remark, room)) else panic("that can't be sent")
}

pub fn saying(remark: Str) -> Note { Note("Sam", "a question", remark, :hall) }

// The remark, with brackets round what's hidden.
pub fn bracketed(note: Note) -> Text {
  pieces = note.pieces()
  pieces
    .map(it => it.before + (if it.hidden.is_empty() { "" } else { "[{it.hidden}]" }) + it.after)
    .join(" ")
}

// The link that the first release made.
pub fn first_link_to(remark: Str, room: Room = :hall, name: Str = "Sam") -> Link {
  Link.to(Note { ..Note(name, "a question", remark, room), version: :first })
    else panic("that couldn't be sent")
}

pub const proposal = "Will you marry me?"
pub const birthday = "Happy birthday🎂"
pub const love_note = "(“Love you…”) ❤️Mum❤️"
pub const homecoming = "  I'm   HOME at 7,  José! "

// A remark of these built-in words, with capitals, marks and given words, for as many as fit.
pub fn drawn_remark(first: u16, rest: [u16]) -> Text {
  words = dictionary.built_in.keys()
  given = ["I", "me?", "José", "7,", "語語語", "Zzyzxqqqqqq", "👋"]
  var remark = words[Int(first) % words.size].upper_ascii()
  for pick in rest {
    opening = ["", "", "*", "(“", "❤️"][Int(pick) % 5]
    closing = ["", "", ",", "?!", "", "…”)", "🎂", "", "🏽", "", "\u{fe0f}🎂"][Int(pick) % 11]
    word = opening + words[Int(pick) * 97 % words.size] + closing
    longer = "{remark} {if pick % 3 == 0 { given[Int(pick) % given.size] } else { word }}"
    if longer.char_count() <= 30 { remark = longer }
  }

  remark
}

pub fn address_of(link: Link) -> Text { "/#{link.code}" }

pub fn words_in(link: Link) -> Text {
  deal_sent(link).guests.map(guest => guest.remark.text).join(" ")
}

// This is for "Happy birthday", on "a secret" in The Hall.
pub const sams_code = "eyJuIjoiU2FtIiwidCI6ImEgc2VjcmV0IiwiciI6IkhhcHB5IGJpcnRoZGF5"
  + "IiwicCI6ImhhbGwiLCJlIjozMn052d903c5"

// Three people who send links, on "a secret" in The Hall.
pub table Friend | label: Str | remark: Str {
  sam            | "Sam"      | "Happy birthday"
  alex           | "Alex"     | "love you"
  kim            | "Kim"      | "well done"
}

pub fn Friend.address(self) -> Text { address_of(link_to(@remark, :hall, @label, "a secret")) }

pub fn Friend.row(self) -> Text { "7 pm {@label}, on a secret ☆☆☆" }

// The save is from before there were links. Then "marry" is lifted and a hint is taken.
pub fn begin_two_games() -> BrowserTab {
  tab = open_party()
  store_save(tab, `{"current":1,"visits":[[1,{"moves":[{"lift":"glad"}],"best":0}]]}`)
  tab.visit(address_of(link_to(proposal)))
  lift(tab, "marry")
  tab.press_in("Lean toward Sam", "enter")
  tab
}
