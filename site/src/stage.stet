// What a night or a practice needs while it runs: a clock that's tied to the page's, its place with
// the speaker, and the latest stroke. Its times are in milliseconds since the first flash.
import browser
import ./music { Cue, Note }
import ./night { Stroke }
import ./preferences
import ./score { grade_of }
import ./speaker { Speaker }

// The speaker gets this many milliseconds to wake before the count-in begins.
pub const lead_in = 500

// Notes are handed to the speaker this many milliseconds early, so that a slow frame or a wireless
// headset can't make them late.
const lookahead = 450

// A page that goes more than this many milliseconds without a frame has frozen.
const longest_delay = 5000.0

pub type Stage {
  // The time at the latest frame.
  pub readonly clock: Int = 0,
  // The page's time at time 0. The first frame after a start sets it.
  pub readonly origin: F64? = none,
  // The page's time when the latest frame was really drawn.
  drawn_at: F64? = none,
  // The cues before this time have been handed to the speaker.
  cued_until: Int = 0,
  pub readonly stroke_count: Int = 0,
  // What the latest stroke counted as, and when it was played.
  pub readonly latest: (Stroke, Int)? = none,
}

pub fn Stage.new() -> Stage { Stage {} }

pub fn Stage.set_clock(edit self, time: Int) {
  self = Stage { clock: time, cued_until: time, stroke_count: @stroke_count }
}

// Whether the page has gone too long without a frame. The clock is then still at the moment when it
// stopped, and has to be paused there.
pub fn Stage.has_frozen(self) -> Bool {
  @drawn_at is some(time) and window.performance.now() - time > longest_delay
}

// Moves the clock on to this frame, and returns the origin.
pub fn Stage.follow(edit self, frame_time: F64) -> F64 {
  // A frame that was held up, as it is while the sounds are first made, still has its old time.
  now = window.performance.now()
  zero = @origin else (now - F64(@clock))
  (@origin, @drawn_at) = (zero, now)
  @clock = max(@clock, whole_ms(frame_time - zero))
  zero
}

// The next stretch of time whose notes should be handed to the speaker.
pub fn Stage.cue_ahead(edit self) -> (Int, Int) {
  // If the page has stalled, the notes that it slept through are dropped.
  from = max(@cued_until, @clock)
  @cued_until = @clock + lookahead
  (from, @cued_until)
}

pub fn Stage.show(edit self, stroke: Stroke, at: Int) -> ignorable Stroke {
  @latest = (stroke, at)
  @stroke_count += 1
  stroke
}

pub fn new_seed() -> u32 { u32(Random.below(1_000_000_000)) }

pub fn whole_ms(time: F64) -> Int { time.round().to_int_clamped() }

pub fn wake_speaker() {
  Speaker.wake()
  Speaker.set_volume(preferences.volume)
}

pub fn sound_cues(cues: [Cue], origin: F64) {
  for cue in cues { Speaker.play(cue.note, origin + F64(cue.at)) }
}

pub fn sound_stroke(stroke: Stroke, time_stamp: F64) {
  Speaker.play(Note { voice: :snare }, time_stamp)
  if stroke is :met(lateness) and grade_of(lateness) == :perfect {
    Speaker.play(Note { voice: :chime }, time_stamp)
  }
}
