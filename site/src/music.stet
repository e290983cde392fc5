// What is heard, and when. The gutter drips on every beat, the claps play a tune, and the chord
// changes with each turn.
import ./bolt { Bolt, Clap }
import ./figure { side_of }
import ./night { Night }
import ./practice { Attempt, Practice }
import ./round { count_in_beats }
import ./synth { Voice }
import ./weather { beats_per_turn, last_ring }

// `pitch` is in semitones, and `pan` goes from -1 on the left to 1 on the right.
pub data Note { voice: Voice, pitch: Int = 0, gain: F64 = 1.0, pan: F64 = 0.0 }

// A note, and the night's time when it should be heard.
pub data Cue { at: Int, note: Note }

// D minor's pentatonic scale fits all four chords, so any rhythm makes a tune.
const scale = [0, 3, 5, 7, 10, 12, 15, 17, 19, 22, 24, 27]

// These are D minor, B flat, F and C. Each has its bass note first.
const chords = [[0, 0, 3, 7], [-4, 0, 3, 8], [3, -2, 3, 7], [-2, -2, 2, 5]]

const counting_drip = Note { voice: :drip, pitch: 5 }

// Each swell of rain starts when the one before is at its height.
const rain_interval = 3000

// The cues from one time up to another, without the end itself.
pub fn cues_between(night: Night, from: Int, to: Int) -> List<Cue> {
  var cues = List<Cue>()
  beat = night.weather.beat()

  // The count-in to a restarted answer goes back over thunder that has already been heard.
  if night.turn() == :thunder {
    cues = thunder_between(night.round.bolt(), night.flash_time(night.round.index), beat, from, to)
  }

  for count in from.ceil_div(beat)..to.ceil_div(beat) {
    for note in backing(night, count) { cues.push(Cue { at: count * beat, note }) }
  }

  cues + rain_between(from, to)
}

// The same for a practice. The stretch may run on into the next count-in, whose first beat is the
// same at any speed. By the time that its first tick is wanted, no more strokes can count.
pub fn practice_cues_between(practice: Practice, from: Int, to: Int) -> List<Cue> {
  end = practice.current.end()
  var cues = try_cues_between(practice.current, from, min(to, end + 1))
  if to > end + 1 {
    var later = copy practice
    later.advance(end)
    if not later.is_over {
      cues.append(try_cues_between(later.current, max(from, end + 1), to))
    }
  }

  cues + rain_between(from, to)
}

// A slow try also has a tick on each step of the storm's grid that isn't a beat.
fn try_cues_between(attempt: Attempt, from: Int, to: Int) -> List<Cue> {
  (flash, beat, steps) = (attempt.flash, attempt.tempo.beat(), attempt.tempo.weather.steps)
  var cues = thunder_between(attempt.meeting.bolt, flash, beat, from, to)
  for step in (-count_in_beats * steps)..=(beats_per_turn * steps) {
    at = flash + (step * beat).floor_div(steps)
    if not (from <= at < to) { continue }
    if step % steps != 0 {
      if attempt.tempo.speed.is_slow() { cues.push(Cue { at, note: Note { voice: :tick } }) }
    } else if 0 <= step < beats_per_turn * steps {
      for note in band(step / steps, attempt.position % chords.size) { cues.push(Cue { at, note }) }
    } else {
      cues.push(Cue { at, note: counting_drip })
    }
  }

  cues
}

fn rain_between(from: Int, to: Int) -> List<Cue> {
  var cues = List<Cue>()
  for swell in from.ceil_div(rain_interval)..to.ceil_div(rain_interval) {
    pan = if swell % 2 == 0 { -0.35 } else { 0.35 }
    cues.push(Cue { at: swell * rain_interval, note: Note { voice: :rain, pan } })
  }

  cues
}

fn thunder_between(bolt: Bolt, flash: Int, beat: Int, from: Int, to: Int) -> List<Cue> {
  var cues = List<Cue>()
  for index, clap in bolt.claps {
    at = flash + clap.at
    if from <= at < to {
      for note in sound_of(clap, index, beat) { cues.push(Cue { at, note }) }
    }
  }

  cues
}

// Far thunder is lower and softer than near. An accent is one clap, but louder and with a chord.
fn sound_of(clap: Clap, index: Size, beat: Int) -> List<Note> {
  nearness = (3 * (last_ring * beat - clap.at) / (2 * beat)).clamp(0, 7)
  degree = nearness + [0, 2, 1][index % 3]
  gain = (0.6 + 0.03 * F64(nearness)) * (if clap.is_accent() { 1.5 } else { 1.0 })
  pan = 0.45 * side_of(index)
  var notes: List<Note> = [
    Note { voice: :thunder, pitch: nearness - 5, gain, pan },
    Note { voice: :handpan, pitch: scale[degree], pan },
  ]
  if clap.is_accent() {
    notes.push(Note { voice: :handpan, pitch: scale[degree + 2], pan: -pan })
  }

  notes
}

// The notes on one beat. `count` is the number of beats since the first flash.
fn backing(night: Night, count: Int) -> List<Note> {
  if count * night.weather.beat() >= night.end_time() { return [] }
  if count * night.weather.beat() < night.turn_start() { return [counting_drip] }
  band(count % beats_per_turn, chord_at(night, count / beats_per_turn))
}

// The notes on one of a turn's beats.
fn band(in_turn: Int, chord_index: Int) -> List<Note> {
  chord = chords[chord_index]
  var notes: List<Note> = [Note { voice: :drip, pitch: if in_turn % 4 == 0 { 0 } else { -5 } }]
  if in_turn % 4 == 0 { notes.push(Note { voice: :bass, pitch: chord[0] }) }
  if in_turn == 0 {
    for i in 1..4 {
      notes.push(Note { voice: :pad, pitch: chord[i], pan: 0.6 * F64(i - 2) })
    }
  }

  notes
}

// The night's last turn goes home to the first chord.
fn chord_at(night: Night, turn: Int) -> Int {
  if turn == night.end_time() / night.weather.turn() { 0 } else { turn % chords.size }
}
