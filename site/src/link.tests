import ./dictionary { later_words }

const proposal = Note {
  name: "Sam",
  topic: "a question",
  remark: "Will you marry me?",
  room: :hall,
  version: :first,
}

// People have these links, so they have to go on being read just so.
test "a link from the first release still holds its note" {
  expect Link.to(proposal)?.code
    == "eyJuIjoiU2FtIiwidCI6ImEgcXVlc3Rpb24iLCJyIjoiV2lsbCB5b3UgbWFy"
      + "cnkgbWU_IiwicCI6ImhhbGwiLCJlIjowfQcb71e636"
  odd = Note { ..proposal, name: `<é"\/😀>`, remark: "I'm HOME at 7, José!", room: :roof }
  expect Link.to(odd)?.code
    == "eyJuIjoiPMOpXCJcXC_wn5iAPiIsInQiOiJhIHF1ZXN0aW9uIiwiciI6Ikkn"
      + "bSBIT01FIGF0IDcsIEpvc8OpISIsInAiOiJyb29mIiwiZSI6MH0d8e64778"
}

test "a remark that today's rule makes no difference to gets the link that it did before" {
  expect Link.to(Note("Sam", "a secret", "Happy birthday", :hall))?.code
    == "eyJuIjoiU2FtIiwidCI6ImEgc2VjcmV0IiwiciI6IkhhcHB5IGJpcnRoZGF5"
      + "IiwicCI6ImhhbGwiLCJlIjozMn052d903c5"
}

test "a link holds its note, and doesn't show its words" (name: Text, topic: Text, room: Room) {
  note = Note("S" + name.first_bytes(8), "a" + topic.first_bytes(8), proposal.remark, room)
  link = Link.to(note) else {
    expect not note.can_be_sent()
    return
  }

  expect Link.read(link.code)?.note == note
  expect not link.code.lower_ascii().contains("marry")
}

test "a link that's cut short, or has any character changed to any other, is damaged" {
  code = code_for(Note { ..proposal, remark: each("Will you marry me?", "home", "home!") })
  expect Link.read(code) is not none
  for at in 0..code.size {
    expect Link.read(code[..at]) is none and Link.read(code[at + 1..]) is none
    for byte in u8(32)..127 {
      if byte != code[at] {
        expect Link.read("{code[..at]}{Char(byte)}{code[at + 1..]}") is none
      }
    }
  }

  expect Link.read("a".repeat(10_000)) is none and Link.read(code + "é") is none
}

test "a link that the form couldn't have made is damaged, though its checksum is right" {
  forged = each(
    Note { ..proposal, name: "" },
    Note { ..proposal, name: " Sam" },
    Note { ..proposal, name: "Christabellas" },
    Note { ..proposal, name: "Sam\u{202e}" },
    Note { ..proposal, topic: "a  question" },
    Note { ..proposal, topic: "a\nquestion" },
    Note { ..proposal, topic: "our anniversary!" },
    Note { ..proposal, remark: "Hi Sam" },
    Note { ..proposal, remark: "Thank you for everything, Mabel" },
    Note { ..proposal, remark: "you e" + "\u{301}".repeat(10_000) },
    Note { ..proposal, remark: "I'm pregnant!" },
    Note { ..proposal, version: :clinging_marks(32) },
  )

  expect Link.read(code_for(forged)) is none
}

fn code_with(written: Str) -> Text {
  body = codec.base64_url(written)
  body + crc.crc32(0, body).hex(8)
}

// No Note can have these versions, so they're written by hand.
test "a link with a version that no release has written is damaged" {
  (remark, version) = each(
    (proposal.remark, Text(`"e":-1`)),
    (proposal.remark, `"e":1`),
    (proposal.remark, `"e":31`),
    (proposal.remark, `"e":` + "{later_words.size + 1}"),
    ("you🏽", `"e":0,"u":"c"`),
    ("you🏽", `"e":` + "{later_words.size + 1}" + `,"u":"c"`),
    (proposal.remark, `"e":32,"u":"marks"`),
    ("(love) you", `"e":32,"u":"stops"`),
  )

  written = json_of(Note { ..proposal, remark })
  expect Link.read(code_with(written.replace(`"e":0`, version))) is none
}

test "a link whose JSON is written any other way is damaged, though its checksum is right" {
  (from, to) = each((`"hall"`, `"shed"`), (`{`, `{ `), (`{`, `{"x":1,`), ("Sam", `\u0053am`))
  expect Link.read(code_with(json_of(proposal))) is not none
  expect Link.read(code_with(json_of(proposal).replace(from, to))) is none
}

test "any text can be tried as a link" (code: Text) { expect Link.read(code) is none }
