// The kinds of link that there have been, and what each one hides. People keep links, so a link has
// to hide the same words for good.
//
// To add a word, put it at the end of words/later.txt, and change nothing here. To add a rule for
// marks, give it a case in piece.stet, and a Version and a Tag here.
import json { Json }

import ./dictionary { later_words }
import ./piece { Piece, Rule, divides, piece_of }

// How many of the later words a link knows. The first 32, the greetings, were all added at once.
pub type Edition = Int where 32 <= it <= later_words.size

pub type Version = first | marks(Edition) | clinging_marks(Edition)

// What a link writes to name its rule, if its edition doesn't tell that.
pub type Tag = clinging_marks
pub Tag is Json { clinging_marks as "c" }

// A link has its `edition` and its `tag` written in it. It hides a word if that edition has the
// stem that the `rule` leaves.
pub data Terms { edition: Int, tag: Tag?, rule: Rule }

pub fn Version.terms(self) -> Terms {
  match self {
    // The first release had no later words, and looked past only a . , ! or ? at a word's end.
    :first => Terms { edition: 0, tag: none, rule: :stops }
    // The next looked past every mark, at both ends.
    :marks(edition) => Terms { edition, tag: none, rule: :marks }
    // Today, a skin tone or an unseen character at a word's end is a mark too.
    :clinging_marks(edition) => Terms { edition, tag: :clinging_marks, rule: :clinging_marks }
  }
}

// It's none if no release has written these.
pub fn Version.read(edition: Int, tag: Tag?) -> Version? {
  claim if result is some(version) {
    version.terms().edition == edition and version.terms().tag == tag
  }

  match tag {
    none if edition == 0 => :first
    none => :marks(try Edition.of(edition))
    some(:clinging_marks) => :clinging_marks(try Edition.of(edition))
  }
}

// The version of a new link. If today's rule makes no difference to its remark, it gets the link
// that it always did.
pub fn Version.for_new(remark: Str) -> Version { oldest_for(remark, later_words.size) }

fn oldest_for(remark: Str, edition: Edition) -> Version {
  (older, newer) = (Version.marks(edition), Version.clinging_marks(edition))
  if older.pieces(remark) == newer.pieces(remark) { older } else { newer }
}

// Whether any release would have given this version to this remark.
pub fn Version.suits(self, remark: Str) -> Bool {
  match self {
    :first | :marks(_) => true
    :clinging_marks(edition) => self == oldest_for(remark, edition)
  }
}

pub fn Version.pieces(self, remark: Str) -> List<Piece> {
  claim @divides_into(remark, result)
  claim result.map(piece => piece.written()).join(" ".bytes) == remark.bytes

  terms = @terms()
  pieces = remark.split(' ').list().map(word => piece_of(word, terms.edition, terms.rule))
  prove pieces.map(piece => piece.written()) == remark.bytes.parts(' ')
  pieces
}

// Each word of the remark is there, in its place, and is divided by the link's rule. This works out
// that rule from what's written in the link, so that it checks the one which `terms` gives.
pub spec fn Version.divides_into(self, remark: Str, pieces: [Piece]) -> Bool {
  words = remark.split(' ').list()
  edition = @terms().edition
  rule = match @terms().tag {
    some(:clinging_marks) => Rule.clinging_marks
    none => if edition == 0 { Rule.stops } else { Rule.marks }
  }

  pieces.size == words.size and every i, piece in pieces { divides(piece, words[i], edition, rule) }
}
