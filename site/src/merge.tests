import random

const remarks: List<Text> = ["nice hat", "cold night", "glad you came", "wipe your feet"]

fn merged(said: [Text], seed: Int) -> List<Letter> {
  var rng = random.new(seed)
  merge(said, Burst { shortest: 2, longest: 3 }, edit rng)
}

test "each letter knows its place in the remark" (seed: u16) {
  own = merged(remarks, seed).filter(letter => letter.speaker == 2)
  expect own.map(letter => letter.char) == "gladyoucame".bytes
  expect own.map(letter => letter.offset) == [0, 1, 2, 3, 5, 6, 7, 9, 10, 11, 12]
}

test "nobody outlasts a burst while someone else is still talking" (seed: u16) {
  speakers = merged(remarks, seed).map(letter => letter.speaker)
  for start in 0..speakers.size - 3 {
    if speakers[start..start + 4].all(speaker => speaker == speakers[start]) {
      expect speakers[start..].all(speaker => speaker == speakers[start])
    }
  }
}

test "any remarks can be merged, even blank ones" (said: List<Text>, seed: u16) {
  expect merged(said, seed).size == said.sum(remark => remark.bytes.count(char => char != ' '))
}
