// The night that's being played, and the clock that drives it.
import ./bests
import ./music { Note, cues_between }
import ./night { Night, Stroke }
import ./score { grade_of, tally }
import ./speaker { Speaker }
import ./weather { Weather }

pub const count_in_beats = 4

// The speaker gets this many milliseconds to wake before the count-in begins.
const lead_in = 500

// Notes are handed to the speaker this many milliseconds early, so that a slow frame or a wireless
// headset can't make them late.
const lookahead = 450

pub type Mode = title | playing | paused | finished

pub var mode = Mode.title
pub var night = Night(:shower, 0)

// The night's time at the latest frame. During a count-in, it's behind the night's own.
pub var clock = 0

// The page's time at the night's time 0. The first frame after a start sets it.
var origin: F64? = none

// The cues before this time have been handed to the speaker.
var cued_until = 0

pub var stroke_count = 0

// What the latest stroke counted as, and the clock when it was played.
pub var latest: (Stroke, Int)? = none

pub var is_new_best = false

pub live is_counting_in = @clock < @night.now

pub fn start(weather: Weather) {
  @night = Night(weather, u32(Random.below(1_000_000_000)))
  count_in()
}

pub fn pause() {
  if @mode != :playing { return }
  @mode = :paused
  Speaker.hush()
}

pub fn resume() {
  if @mode != :paused { return }
  @night.restart_turn()
  count_in()
}

pub fn leave() { @mode = :title }

// Sets the clock a few beats before the night's own time, and lets it run.
fn count_in() {
  @clock = @night.now - count_in_beats * @night.weather.beat() - lead_in
  @cued_until = @clock
  @origin = none
  @latest = none
  @mode = :playing
  Speaker.wake()
}

// Nobody can play while they're in another tab or window.
task pause_when_away {
  loop {
    await Window.wait_for(["blur", "visibilitychange"])
    pause()
  }
}

// `time_stamp` is the event's own, since a busy page may hear of a tap well after it happened.
pub fn strike(time_stamp: F64) {
  if @mode != :playing { return }
  zero = @origin else return
  stroke = @night.strike(whole_ms(time_stamp - zero))
  @latest = (stroke, @clock)
  @stroke_count += 1
  Speaker.play(Note { voice: :snare }, time_stamp)
  if stroke is :met(lateness) and grade_of(lateness) == :perfect {
    Speaker.play(Note { voice: :chime }, time_stamp)
  }
}

fn whole_ms(time: F64) -> Int { time.round().to_int_clamped() }

task keep_time {
  run while @mode == :playing

  loop { step(await Window.next_frame()) }
}

fn step(frame_time: F64) {
  zero = @origin else (frame_time - F64(@clock))
  @origin = zero
  @clock = whole_ms(frame_time - zero)
  @night.advance(@clock)
  for cue in cues_between(@night, @cued_until, @clock + lookahead) {
    Speaker.play(cue.note, zero + F64(cue.at))
  }

  @cued_until = @clock + lookahead
  if @night.is_over() { finish() }
}

fn finish() {
  @is_new_best = bests.record(@night.weather, tally(@night.rounds()).points)
  @mode = :finished
}
