// Every party that's opened stays within reach: it's listed, or its link is in the address.
import random { Rng }
import test_tabs { BrowserTab }

import ./helpers {
  Friend, go_to, lift, open_party, sent_rows, store_save, stored_save, whereabouts,
}

with test_tabs

// Another tab opens `other` at the same moment. It read the save before this tab wrote it, and
// writes it afterward.
fn open_both(tab: BrowserTab, friend: Friend, other: Friend, is_heard: Bool = true) {
  rival = open_party(browser: "elsewhere")
  store_save(rival, stored_save(tab))
  rival.visit(other.address())
  tab.visit(friend.address())
  for key in rival.stored_keys(:local) {
    tab.store(:local, key, rival.stored(:local, key), is_heard: is_heard)
    rival.store(:local, key, none)
  }

  rival.close()
}

test "a party outlasts another tab's save at the same moment, even if its tab is closed at once" {
  set_time_limit(120s)
  tab = open_party()
  lift(tab, "glad")
  is_heard = each(true, false)
  open_both(tab, :sam, :alex, is_heard: is_heard)
  both: List<Text> = [Friend.sam.row(), Friend.alex.row()]
  if is_heard { expect sent_rows(tab) == both }
  tab.close()

  later = open_party()
  expect sent_rows(later) == both
  later.visit(Friend.kim.address())
  expect sent_rows(later) == [Friend.kim.row()] + both
  go_to(later, "The Hall")
  expect later.is_visible("35 letters left")
}

type Step =
  | open(Friend)
  | collide(Friend, Friend)
  | choose_newest
  | leave
  | take_hint
  | reload
  | set_full(Bool)

// Each kind of step once, in a drawn order, and with drawn friends.
fn draw_steps(edit rng: Rng) -> List<Step> {
  var friends = Friend.all.list()
  rng.shuffle(edit friends)
  var steps: List<Step> = [
    :open(friends[0]),
    :open(friends[1]),
    :collide(friends[2], friends[rng.below(2)]),
    :choose_newest,
    :leave,
    :take_hint,
    :reload,
    :set_full(true),
    :set_full(false),
  ]

  rng.shuffle(edit steps)
  steps
}

// A run takes seconds, so there are a dozen seeds in place of the usual 200 inputs.
test "whatever happens, a party is listed or its link is in the address" {
  set_time_limit(120s)
  var rng = random.new(each(0..12))
  tab = open_party()
  var is_full = false, kept = Set<Friend>()
  for step in draw_steps(edit rng) {
    match step {
      :collide(friend, other) if not is_full => {
        open_both(tab, friend, other)
        kept.add(friend)
        kept.add(other)
      }
      :open(friend) | :collide(friend, _) => {
        tab.visit(friend.address())
        expect whereabouts(tab) == "From {friend.label}"
        if not is_full { kept.add(friend) }
      }
      :choose_newest => if sent_rows(tab).first() is some(row) { go_to(tab, row[5..9]) }
      :leave => go_to(tab, "The Kitchen")
      :take_hint => tab.click("Lean in")
      :reload => tab.reload()
      :set_full(value) => {
        tab.set_storage_full(value)
        is_full = value
      }
    }

    // The address never has any link but that of the party that's showing.
    host = Friend.all.first_where(friend => whereabouts(tab) == "From {friend.label}")
    if tab.address() != "/" {
      expect tab.address() == host?.address() and (is_full or step is :set_full(_))
    } else if host is some(friend) {
      kept.add(friend)
    }
  }

  tab.close()
  rows = sent_rows(open_party())
  expect kept.all(friend => rows.count(row => row == friend.row()) == 1)
}
