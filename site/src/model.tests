// Plays real parties beside a slow, plain model. It covers what the claims leave out: the choice
// between equally harmless fits, the reason that's given for each outcome, the order of the hints,
// what's passed on to the picture, and that none of it panics.
import ./dealing { party_of }
import ./dictionary { built_in }
import ./draft { Draft }
import ./game { Game, Outcome }
import ./helpers { drawn_remark, link_to }
import ./party { Party, PartyId, PartyNumber }
import ./progress { Progress }
import ./scene/tiles { Whereabouts, tiles_of }
import ./script { Room }

data Run { text: Text, places: List<Int> }
data Said { run: Run, speaker: Int }

data Model {
  chars: List<u8>,
  said: List<Said>,
  lifted: List<Run> = [],
  hinted: List<Int> = [],
  slips: Int = 0,
}

// This finds the words by the letters' offsets, which the game doesn't use for that.
fn model_of(party: Party) -> Model {
  var said = List<Said>()
  for speaker, guest in party.guests {
    var start = 0
    for text in guest.remark.text.words() {
      places = List.filled_by(text.size, i => {
        party.letters.find_where(letter => letter.speaker == speaker and letter.offset == start + i)
          else panic("a letter is missing")
      })

      said.push(Said { run: Run { text, places }, speaker })
      start += text.size + 1
    }
  }

  Model { chars: party.letters.map(letter => letter.char), said }
}

fn Run.overlaps(self, other: Run) -> Bool { @places.any(place => other.places.has(place)) }

fn Run.contains(self, other: Run) -> Bool { other.places.all(place => @places.has(place)) }

fn Model.taker_of(self, place: Int) -> Run? { @lifted.first_where(run => run.places.has(place)) }

fn Model.is_won(self) -> Bool { @lifted.sum(run => run.text.size) == @chars.size }

fn Model.whole(self) -> List<Said> {
  @said.filter(said => not @lifted.any(run => run.overlaps(said.run)))
}

fn Model.speaker_of(self, run: Run) -> Int? { @said.first_where(said => said.run == run)?.speaker }

fn Model.fits(self, text: [u8], from: Int) -> List<List<Int>> {
  if text.is_empty() { return [[]] }
  var found = List<List<Int>>()
  for place in from..@chars.size {
    if @chars[place] != text[0] or @taker_of(place) is not none { continue }
    for rest in @fits(text[1..], place + 1) { found.push([place] + rest) }
  }

  found
}

// The fewest broken words, then a spoken word, then the most words left whole, then the closest
// letters, and then the leftmost.
fn Model.choice(self, text: Str) -> Run? {
  whole = @whole()
  runs = @fits(text.bytes, 0).map(places => Run { text, places })
  runs.min_by(run => {
    broken = whole.count(said => run.overlaps(said.run) and not run.contains(said.run))
    kept = whole.count(said => not run.overlaps(said.run))
    (broken, @speaker_of(run) is none, -kept, run.places[text.size - 1] - run.places[0])
  })
}

fn Model.blockers(self, text: Str) -> List<Run> {
  @said.filter(said => said.run.text == text).flat_map(said => {
    @lifted.filter(run => run != said.run and run.overlaps(said.run))
  })
}

fn Model.lift(edit self, text: Str) -> Outcome {
  if @choice(text) is some(run) { return @insist(run) }
  if @blockers(text).first() is some(blocker) { return :blocked(text, blocker.text) }
  if @lifted.any(other => other.text == text) { :already_lifted(text) } else { :not_in_order(text) }
}

fn Model.insist(edit self, run: Run) -> Outcome {
  if @lifted.any(other => other.overlaps(run)) { return :letters_gone }
  text = run.text
  blockers = @blockers(text)
  is_whole = @whole().any(said => said.run.text == text)
  @lifted.push(run)
  if @speaker_of(run) is some(speaker) { return :heard(text, speaker) }
  if is_whole { return :said_with_others(text) }
  if blockers.first() is some(blocker) { return :wrong_letters(text, blocker.text) }
  if @said.any(said => said.run.contains(run)) { :part_of_word(text) } else { :accident(text) }
}

fn Model.put_back(edit self, index: Int) -> Outcome {
  if index >= @lifted.size { return :ignored }
  run = @lifted.remove(index)
  if @speaker_of(run) is none { @slips += 1 }
  :returned(run.text)
}

fn Model.lean_in(edit self, speaker: Int) -> Outcome {
  places = @whole().filter(said => said.speaker == speaker).flat_map(said => said.run.places)
  place = places.filter(at => not @hinted.has(at)).min() else return :no_hint(speaker)
  @hinted.push(place)
  @slips += 1
  :hinted(speaker, @chars[place])
}

fn Model.nearest_speaker(self) -> Int? {
  unknown = @whole().filter(said => said.run.places.any(place => not @hinted.has(place)))
  unknown.min_by(said => said.run.places[0])?.speaker
}

fn Model.whereabouts_of(self, place: Int) -> Whereabouts {
  if @taker_of(place) is some(run) {
    return if @is_won() or @speaker_of(run) is not none { :heard } else { :misheard }
  }

  :on_ribbon(place - @lifted.sum(run => run.places.count(other => other < place)))
}

fn expect_alike(game: Game, model: Model) {
  expect game.ribbon.lifted.map(word => Run { text: word.text, places: word.places })
    == model.lifted
  expect game.is_won() == model.is_won() and game.slips() == model.slips
  expect game.nearest_speaker() == model.nearest_speaker()
  whole = model.whole()
  tiles = tiles_of(game)
  for said in model.said {
    for place in said.run.places {
      tile = tiles[place]
      expect tile.char == model.chars[place] and tile.voice == game.party.guests[said.speaker].voice
      expect tile.whereabouts == model.whereabouts_of(place)
      expect tile.is_stranded == (model.taker_of(place) is none and not whole.has(said))
      expect tile.is_hinted == model.hinted.has(place) and (tile.is_clear or not tile.is_hinted)
    }
  }
}

fn appears_in(chars: [u8], word: Str) -> Bool {
  var found = 0
  for char in chars {
    if word.bytes.get(found) == char { found += 1 }
  }

  found == word.size
}

// Random text is almost never a word, so a guess is one of the words that are along the ribbon.
fn guess_at(chars: [u8], pick: u16) -> Text {
  var to_skip = Int(pick) * 97 % built_in.size
  for word in built_in {
    to_skip -= 1
    if to_skip < 0 and appears_in(chars, word) { return word }
  }

  "the"
}

type Step =
  | say(u8)
  | guess(u16)
  | insist_on_said(word: u8, fit: u16)
  | insist_on_guess(word: u16, fit: u16)
  | put_back(u8)
  | lean_in(u8)
  | say_the_rest

type Steps = List<Step> where it.size <= 24

fn lift_in_both(edit progress: Progress, edit model: Model, text: Str) {
  id = progress.showing()
  lit = Draft.typed(text).lit(progress.game(id).ribbon)
  expect lit == model.choice(text)?.places
  outcome = progress.play(id, :lift(text))
  expect outcome == if model.is_won() { :ignored } else { model.lift(text) }
}

// The letters are picked on the fresh ribbon, as a tab that's behind would, so some may have gone.
fn insist_in_both(edit progress: Progress, edit model: Model, text: Str, pick: u16) {
  fits = Model { ..model, lifted: [] }.fits(text.bytes, 0)
  if fits.is_empty() { return }
  places = fits[Int(pick) % fits.size]
  outcome = progress.play(progress.showing(), :insist(text, places))
  expect outcome == if model.is_won() { :ignored } else { model.insist(Run { text, places }) }
}

test "a saved game agrees with a plain model" (number: PartyNumber, steps: Steps) {
  set_time_limit(120s)
  play_in_both(:numbered(number), steps)
}

test "a sent party's saved game agrees with a plain model" (
  first: u16,
  rest: List<u16>,
  room: Room,
  steps: Steps,
) {
  set_time_limit(120s)
  play_in_both(:sent(link_to(drawn_remark(first, rest), room)), steps)
}

fn play_in_both(id: PartyId, steps: [Step]) {
  var progress = Progress(), model = model_of(party_of(id))
  progress.go_to(id)
  for step in steps {
    match step {
      :say(pick) => {
        text = copy model.said[Int(pick) % model.said.size].run.text
        lift_in_both(edit progress, edit model, text)
      }
      :guess(pick) => {
        text = guess_at(model.chars, pick)
        lift_in_both(edit progress, edit model, text)
      }
      :insist_on_said(pick, fit) => {
        text = copy model.said[Int(pick) % model.said.size].run.text
        insist_in_both(edit progress, edit model, text, fit)
      }
      :insist_on_guess(pick, fit) => {
        text = guess_at(model.chars, pick)
        insist_in_both(edit progress, edit model, text, fit)
      }
      :say_the_rest => for said in model.whole() {
        lift_in_both(edit progress, edit model, said.run.text)
      }
      :put_back(pick) => {
        index = Int(pick) % (model.lifted.size + 1)
        expected = if model.is_won() { Outcome.ignored } else { model.put_back(index) }
        expect progress.play(id, :put_back(index)) == expected
      }
      :lean_in(pick) => {
        speaker = Int(pick) % 4
        expected = if model.is_won() { Outcome.ignored } else { model.lean_in(speaker) }
        expect progress.play(id, :lean_in(speaker)) == expected
      }
    }

    game = progress.game(id)
    expect_alike(game, model)
    expect progress.visit(id).best == game.stars()
  }
}
