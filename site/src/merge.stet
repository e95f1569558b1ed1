// Shuffles several remarks together into one run of letters.
import random { Rng }

// One letter of the chatter. `offset` is its position in its speaker's remark.
pub data Letter { char: u8, speaker: Int, offset: Int }

// How many letters a speaker gets out before someone else cuts in.
pub data Burst { shortest: Int, longest: Int } where 1 <= shortest <= longest

pub spec fn said_by(letters: [Letter], speaker: Int) -> [u8] {
  letters.filter(letter => letter.speaker == speaker).map(letter => letter.char)
}

pub spec fn without_spaces(remark: [u8]) -> [u8] { remark.filter(char => char != ' ') }

pub fn merge(remarks: [Text], burst: Burst, edit rng: Rng) -> List<Letter> {
  // Each speaker's letters are all there, once each and in the order that they were said.
  claim every speaker, remark in remarks {
    said_by(result, speaker) == without_spaces(remark.bytes)
  }

  claim every letter in result { 0 <= letter.speaker < remarks.size }

  // A letter's offset, which is its blank in the speech bubble, is where its speaker said it.
  claim every letter in result {
    remarks[letter.speaker].bytes.get(letter.offset) == letter.char
  }

  claim every j, later in result {
    every earlier in result[..j] {
      earlier.speaker != later.speaker or earlier.offset < later.offset
    }
  }

  claim terminates

  var letters = List<Letter>()
  var offsets = List.filled(remarks.size, 0)
  var floor = Floor {}
  while any_left(remarks, offsets) {
    decreases remarks.sum(remark => remark.size) - offsets.sum()
    invariant every speaker, remark in remarks {
      0 <= offsets[speaker] <= remark.size
        and said_by(letters, speaker) == without_spaces(remark.bytes[..offsets[speaker]])
    }

    speaker = floor.next_speaker(remarks, offsets, burst, edit rng)
    remark = remarks[speaker].bytes
    offset = offsets[speaker]
    if remark[offset] != ' ' {
      letters.push(Letter { char: remark[offset], speaker, offset })
    }

    offsets[speaker] += 1
  }

  letters
}

fn any_left(remarks: [Text], offsets: [Int]) -> Bool {
  for speaker, remark in remarks {
    if offsets[speaker] < remark.size { return true }
  }

  false
}

// Who is talking, and how many more letters they may say.
type Floor { speaker: Int? = none, letters_left: Int = 0 }

// A burst also ends with its word, so that the runs on the ribbon look like pieces of words.
fn Floor.next_speaker(
  edit self,
  remarks: [Text],
  offsets: [Int],
  burst: Burst,
  edit rng: Rng,
) -> Int {
  if @speaker is some(speaker) and remarks[speaker].bytes.get(offsets[speaker]) is some(char) {
    if char == ' ' or @letters_left > 0 {
      @letters_left = if char == ' ' { 0 } else { @letters_left - 1 }
      return speaker
    }
  }

  // Those with the most left to say are the likeliest to cut in, so nobody ends in a monologue.
  urges = List.filled_by(remarks.size, speaker => {
    unsaid = F64(remarks[speaker].size - offsets[speaker])
    if @speaker == speaker { 0.0 } else { unsaid * unsaid }
  })

  next = rng.weighted(urges) else @speaker else panic("nobody has anything left to say")
  @speaker = next
  @letters_left = rng.between(burst.shortest, burst.longest) - 1
  next
}
