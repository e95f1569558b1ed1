// The part of a link that holds a party. It's a note's JSON in base64, and then a checksum of that.
import codec
import crc
import json { Json }

import ./note { Note }
import ./script { Room }
import ./version { Tag, Version }

// Equal codes hold equal notes, so a save can know a party by its code.
pub type Link { pub readonly code: Text, pub readonly note: Note }
  claim note_in(@code) == @note
  // Only what the form could have made is ever opened.
  claim @note.can_be_sent() and @code == code_for(@note)

// It's none if the code is damaged.
pub fn Link.read(code: Str) -> Link? {
  claim if result is some(link) { link.code == code }

  note = try note_in(code)
  if code_for(note) != code or not note.can_be_sent() { return none }
  Link { code, note }
}

// It's none if the note can't be sent.
pub fn Link.to(note: Note) -> Link? {
  claim if note.can_be_sent() { result is some(link) and link.note == note } else { result is none }

  proof codec.base64_round_trip(json_of(note).bytes, codec.base64_url_safe)
  Link.read(code_for(note))
}

// No two links differ in just one character, so changing one never opens a party.
pub proof fn a_change_shows(link: Link, other: Link, at: Int, byte: u8) {
  require 0 <= at < link.code.size, other.code.bytes == link.code.bytes.with_item_at(at, byte)
  claim byte == link.code[at]

  body = codec.base64_url(json_of(link.note))
  other_body = codec.base64_url(json_of(other.note))
  prove link.code.size == body.size + 8 and other.code.size == other_body.size + 8
  if at < body.size {
    prove other_body.bytes == body.bytes.with_item_at(at, byte)
    prove crc.crc32(0, body).hex(8) == crc.crc32(0, other_body).hex(8)

    // The checksums are equal, and a CRC notices any change to one byte.
    crc.crc32_shows_change(0, body.bytes, at, byte)
  }
}

const checksum_size = 8

fn code_for(note: Note) -> Text {
  body = codec.base64_url(json_of(note))
  body + crc.crc32(0, body).hex(checksum_size)
}

fn note_in(code: Str) -> Note? {
  body = try code.bytes.slice(0, code.size - checksum_size)
  bytes = try codec.from_base64_exact(body, codec.base64_url_safe)
  Written { name, topic, remark, room, edition, tag } =
    try json.try_decode<Written>(try bytes.utf8())
  Note { name, topic, remark, room, version: try Version.read(edition, tag) }
}

// A note as it's written in a link. The names in the JSON are short, and mustn't change.
data Written { name: Text, topic: Text, remark: Text, room: Room, edition: Int, tag: Tag? = none }

Written is Json {
  name as "n"
  topic as "t"
  remark as "r"
  room as "p"
  edition as "e"
  tag as "u"
}

fn json_of(note: Note) -> Text {
  Note { name, topic, remark, room, version } = note
  terms = version.terms()
  json.encode(Written { name, topic, remark, room, edition: terms.edition, tag: terms.tag })
}

// The party is dealt from this.
pub fn Link.seed(self) -> Int { crc.crc32(0, @code) }
