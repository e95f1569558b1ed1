// The sound of the room. Each guest mumbles whichever of their letters are still on the ribbon, so
// the party really does get quieter.
import browser

import ./guest { Voice }
import ./session

pub var is_on = false

// A browser allows sound only after a click, so this is made when the sound is first turned on.
var audio: AudioContext? = none

pub fn toggle() {
  if @audio is none and window.supports("AudioContext") { @audio = AudioContext() }
  @is_on = not @is_on
}

table pitch_of(voice: Voice) -> F64 {
  :gold   => 247.0
  :coral  => 196.0
  :teal   => 147.0
  :violet => 110.0
}

task murmur {
  run while @is_on and not session.game.is_won()

  context = @audio else return
  loop {
    // A letter that has been lifted leaves a silence where it would have been said.
    place = Random.below(session.game.party.letters.size)
    if Window.is_visible() and not session.game.ribbon.is_lifted(place) { mumble(context, place) }
    await sleep(70ms)
  }
}

task chime {
  run while @is_on

  context = @audio else return
  loop {
    (id, quiet) = (session.game.party.id, session.game.quiet())
    await until session.game.party.id != id or session.game.quiet() != quiet
    if session.game.party.id != id or session.game.quiet() <= quiet { continue }
    for i, frequency in notes_for_lift() {
      tone = OscillatorNode(context, frequency: frequency, type: :sine)
      sound_note(context, tone, tone, F64(i) * 0.12, 1.1, 0.1)
    }
  }
}

fn notes_for_lift() -> List<F64> {
  if session.game.is_won() { return [392.0, 493.9, 587.3, 784.0, 987.8] }
  word = session.game.ribbon.lifted.last() else return []
  if session.game.speaker_of(word) is none { [311.1, 293.7] } else { [587.3, 784.0] }
}

// A buzz through a filter sounds like a vowel, and the letter chooses which one.
fn mumble(context: AudioContext, place: Int) {
  letter = session.game.party.letters[place]
  lilt = 0.9 + F64(Random.below(25)) / 100.0
  pitch = pitch_of(session.game.party.guests[letter.speaker].voice) * lilt
  buzz = OscillatorNode(context, frequency: pitch, type: :sawtooth)
  vowel = 380.0 + F64(letter.char % 7) * 90.0
  mouth = BiquadFilterNode(context, type: :lowpass, frequency: vowel, q: 6)
  side = StereoPannerNode(context, pan: (F64(letter.speaker) - 1.5) / 2.0)
  buzz.connect(mouth)
  mouth.connect(side)
  sound_note(context, buzz, side, 0.0, 0.4, 0.035)
}

// Starts a source, and swells and fades the node that it feeds. The times are in seconds.
fn sound_note(
  context: AudioContext,
  source: OscillatorNode,
  output: AudioNode,
  delay: F64,
  length: F64,
  loudness: F64,
) {
  start = context.current_time + delay
  volume = GainNode(context, gain: 0)
  volume.gain.set_value_at_time(0, start)
  volume.gain.linear_ramp_to_value_at_time(loudness, start + 0.03)
  volume.gain.exponential_ramp_to_value_at_time(0.0005, start + length)
  output.connect(volume)
  volume.connect(context.destination)
  source.start(start)
  source.stop(start + length)
}
