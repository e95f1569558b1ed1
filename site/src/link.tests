import ./dictionary { later_words }
import ./script { Room }

const proposal = Note {
  name: "Sam",
  topic: "a question",
  remark: "Will you marry me?",
  room: :hall,
  edition: 0,
}

// People have these links, so they have to go on being read just so.
test "a link from the first release still holds its note" {
  expect Link.to(proposal)?.code
    == "eyJuIjoiU2FtIiwidCI6ImEgcXVlc3Rpb24iLCJyIjoiV2lsbCB5b3UgbWFy"
      + "cnkgbWU_IiwicCI6ImhhbGwiLCJlIjowfQcb71e636"
  odd = Note { ..proposal, name: `<é"\/😀>`, remark: "I'm HOME at 7, José!", room: :roof }
  expect Link.to(odd)?.code
    == "eyJuIjoiPMOpXCJcXC_wn5iAPiIsInQiOiJhIHF1ZXN0aW9uIiwiciI6Ikkn"
      + "bSBIT01FIGF0IDcsIEpvc8OpISIsInAiOiJyb29mIiwiZSI6MH0d8e64778"
}

test "a remark that today's rule makes no difference to gets the link that it did before" {
  expect Link.to(Note("Sam", "a secret", "Happy birthday", :hall))?.code
    == "eyJuIjoiU2FtIiwidCI6ImEgc2VjcmV0IiwiciI6IkhhcHB5IGJpcnRoZGF5"
      + "IiwicCI6ImhhbGwiLCJlIjozMn052d903c5"
}

test "a link holds its note, and doesn't show its words" (name: Text, topic: Text, room: Room) {
  note = Note("S" + name.first_bytes(8), "a" + topic.first_bytes(8), proposal.remark, room)
  link = Link.to(note) else {
    expect not note.can_be_sent()
    return
  }

  expect Link.read(link.code)?.note == note
  expect not link.code.lower_ascii().contains("marry")
}

test "a link that's cut short, or has any character changed to any other, is damaged" {
  code = code_for(Note { ..proposal, remark: each("Will you marry me?", "home", "home!") })
  expect Link.read(code) is not none
  for at in 0..code.size {
    expect Link.read(code[..at]) is none and Link.read(code[at + 1..]) is none
    for byte in u8(32)..127 {
      if byte != code[at] {
        expect Link.read("{code[..at]}{Char(byte)}{code[at + 1..]}") is none
      }
    }
  }

  expect Link.read("a".repeat(10_000)) is none and Link.read(code + "é") is none
}

test "a link that the form couldn't have made is damaged, though its checksum is right" {
  forged = each(
    Note { ..proposal, name: "" },
    Note { ..proposal, name: " Sam" },
    Note { ..proposal, name: "Christabellas" },
    Note { ..proposal, name: "Sam\u{202e}" },
    Note { ..proposal, topic: "a  question" },
    Note { ..proposal, topic: "a\nquestion" },
    Note { ..proposal, topic: "our anniversary!" },
    Note { ..proposal, remark: "Hi Sam" },
    Note { ..proposal, remark: "Thank you for everything, Mabel" },
    Note { ..proposal, remark: "you e" + "\u{301}".repeat(10_000) },
    Note { ..proposal, remark: "I'm pregnant!" },
    Note { ..proposal, edition: -1 },
    Note { ..proposal, edition: 1 },
    Note { ..proposal, edition: 31 },
    Note { ..proposal, edition: later_words.size + 1 },
    Note { ..proposal, remark: "you🏽", rule: :clinging_marks },
    Note { ..proposal, edition: 32, rule: :clinging_marks },
    Note { ..proposal, edition: 32, rule: :marks },
    Note { ..proposal, edition: 32, remark: "(love) you", rule: :stops },
  )

  expect Link.read(code_for(forged)) is none
}

test "a link whose JSON is written any other way is damaged, though its checksum is right" {
  (from, to) = each((`"hall"`, `"shed"`), (`{`, `{ `), (`{`, `{"x":1,`), ("Sam", `\u0053am`))
  body = codec.base64_url(json.encode(proposal).replace(from, to))
  expect Link.read(body + crc.crc32(0, body).hex(8)) is none
}

test "any text can be tried as a link" (code: Text) { expect Link.read(code) is none }
