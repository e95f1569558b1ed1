// The codes of the links that have been opened. Two tabs that write the save at the same moment
// keep just one's change, so each code also has a key of its own, which no other tab's link can
// undo.
import storage

import ./party { PartyId }

const prefix = "opened/"

pub var codes = read_codes()
live other_tabs = storage.watch(prefix, on.outside_change: @codes = read_codes())

fn read_codes() -> List<Text> {
  Storage.keys(:local).filter_map(key => key.strip_prefix(prefix)).map(code => Text(code))
}

// Keeps the code of a party that was sent. It returns the codes that this tab already knew of,
// which go on the list ahead of that one.
pub fn receive(id: PartyId) -> List<Text> {
  earlier = copy @codes
  if id is :sent(link) { add(link.code) }
  earlier
}

// If storage is full, it's left to the save to say so, since that has the code too.
fn add(code: Str) {
  if Storage.get(:local, prefix + code) is none { _ = Storage.set(:local, prefix + code, "") }
  @codes = read_codes()
}
