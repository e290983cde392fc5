// What is heard, and when. The gutter drips on every beat, the claps play a tune, and the chord
// changes with each turn.
import ./bolt { Clap }
import ./figure { side_of }
import ./night { Night }
import ./synth { Voice }
import ./weather { Weather, beats_per_turn, last_ring }

// `pitch` is in semitones, and `pan` goes from -1 on the left to 1 on the right.
pub data Note { voice: Voice, pitch: Int = 0, gain: F64 = 1.0, pan: F64 = 0.0 }

// A note, and the night's time when it should be heard.
pub data Cue { at: Int, note: Note }

// D minor's pentatonic scale fits all four chords, so any rhythm makes a tune.
const scale = [0, 3, 5, 7, 10, 12, 15, 17, 19, 22, 24, 27]

// These are D minor, B flat, F and C. Each has its bass note first.
const chords = [[0, 0, 3, 7], [-4, 0, 3, 8], [3, -2, 3, 7], [-2, -2, 2, 5]]

// Each swell of rain starts when the one before is at its height.
const rain_interval = 3000

// The cues from one time up to another, without the end itself.
pub fn cues_between(night: Night, from: Int, to: Int) -> List<Cue> {
  var cues = thunder_between(night, from, to)
  beat = night.weather.beat()
  for count in from.ceil_div(beat)..to.ceil_div(beat) {
    for note in backing(night, count) { cues.push(Cue { at: count * beat, note }) }
  }

  for swell in from.ceil_div(rain_interval)..to.ceil_div(rain_interval) {
    pan = if swell % 2 == 0 { -0.35 } else { 0.35 }
    cues.push(Cue { at: swell * rain_interval, note: Note { voice: :rain, pan } })
  }

  cues
}

fn thunder_between(night: Night, from: Int, to: Int) -> List<Cue> {
  var cues = List<Cue>()

  // The count-in to a restarted answer goes back over thunder that has already been heard.
  if night.turn() != :thunder { return cues }

  for index, clap in night.round.bolt().claps {
    at = night.flash_time(night.round.index) + clap.at
    if from <= at < to {
      for note in sound_of(clap, index, night.weather) { cues.push(Cue { at, note }) }
    }
  }

  cues
}

// Far thunder is lower and softer than near. An accent is one clap, but louder and with a chord.
fn sound_of(clap: Clap, index: Size, weather: Weather) -> List<Note> {
  nearness = (3 * (last_ring * weather.beat() - clap.at) / (2 * weather.beat())).clamp(0, 7)
  degree = nearness + [0, 2, 1][index % 3]
  gain = (0.6 + 0.03 * F64(nearness)) * (if clap.is_accent() { 1.5 } else { 1.0 })
  pan = 0.45 * side_of(index)
  var notes: List<Note> = [
    Note { voice: :thunder, pitch: nearness - 5, gain, pan },
    Note { voice: :handpan, pitch: scale[degree], pan },
  ]
  if clap.is_accent() {
    notes.push(Note { voice: :handpan, pitch: scale[degree + 2], pan: -pan })
  }

  notes
}

// The notes on one beat. `count` is the number of beats since the first flash.
fn backing(night: Night, count: Int) -> List<Note> {
  if count * night.weather.beat() >= night.end_time() { return [] }
  if count * night.weather.beat() < night.turn_start() { return [Note { voice: :drip, pitch: 5 }] }

  in_turn = count % beats_per_turn
  chord = chords[chord_at(night, count / beats_per_turn)]
  var notes: List<Note> = [Note { voice: :drip, pitch: if in_turn % 4 == 0 { 0 } else { -5 } }]
  if in_turn % 4 == 0 { notes.push(Note { voice: :bass, pitch: chord[0] }) }
  if in_turn == 0 {
    for i in 1..4 {
      notes.push(Note { voice: :pad, pitch: chord[i], pan: 0.6 * F64(i - 2) })
    }
  }

  notes
}

// The night's last turn goes home to the first chord.
fn chord_at(night: Night, turn: Int) -> Int {
  if turn == night.end_time() / night.weather.turn() { 0 } else { turn % chords.size }
}
