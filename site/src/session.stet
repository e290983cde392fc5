// The night that's being played, and the clock that drives it.
import browser
import ./bests
import ./duet { Duet }
import ./last_duet
import ./music { Note, cues_between }
import ./night { Night, Stroke }
import ./preferences
import ./round { count_in_beats, round_count, rounds_per_sight }
import ./score { grade_of, tally }
import ./speaker { Speaker }
import ./weather { Weather }

// The speaker gets this many milliseconds to wake before the count-in begins.
const lead_in = 500

// Notes are handed to the speaker this many milliseconds early, so that a slow frame or a wireless
// headset can't make them late.
const lookahead = 450

// Behind the title, a demonstration plays in silence.
pub type Mode = title | playing | paused | finished

pub var mode = Mode.title
pub var night = Night(:shower, 0)

// The duet that's being played back, if there is one, and its strokes that are still to come.
var recording: Duet? = none
var script: List<Int> = []

// The night's time at the latest frame. During a count-in, it's behind the night's own.
pub var clock = 0

// The time when the latest count-in ends.
pub var plays_from = 0

// The page's time at the night's time 0. The first frame after a start sets it.
var origin: F64? = none

// The cues before this time have been handed to the speaker.
var cued_until = 0

pub var stroke_count = 0

// What the latest stroke counted as, and when it was played.
pub var latest: (Stroke, Int)? = none

pub var is_new_best = false

// The timing correction under which each bolt's claps were met. A turn has only one, since changing
// it takes a pause, which starts the turn again.
pub var corrections = List.filled(round_count, 0)

pub live is_counting_in = @clock < @plays_from
pub live is_playback = @recording is not none

// Taps that arrive late may still meet a clap, so it's called missed by this slower clock.
pub live judged_since_flash =
  @night.since_flash() - (if @is_playback { 0 } else { preferences.lag })

fn new_seed() -> u32 { u32(Random.below(1_000_000_000)) }

pub fn start(weather: Weather) {
  @night = Night(weather, new_seed())
  @recording = none
  count_in()
}

pub fn listen_to(performance: Duet) {
  @night = Night(performance.weather, performance.seed)
  @recording = performance
  count_in()
}

pub fn show_title(weather: Weather) {
  demonstration = duet.demonstration(weather, new_seed())
  @night = Night(weather, demonstration.seed)
  @recording = demonstration
  @mode = :title
  set_clock(0)
}

// After the last bolt there's nothing to come back to, so the night ends and its points are kept.
pub fn pause() {
  if @mode != :playing { return }
  if @night.turn() == :passing { skip_to_end() } else { @mode = :paused }
  Speaker.hush()
}

pub fn resume() {
  if @mode != :paused { return }
  @night.restart_turn()
  count_in()
}

pub fn skip_to_end() {
  play_until(@night.end_time())
  end_night()
}

// Sets the clock a few beats before the night's own time, and lets it run.
fn count_in() {
  set_clock(@night.now - count_in_beats * @night.weather.beat() - lead_in)
  @mode = :playing
  Speaker.wake()
  Speaker.set_volume(preferences.volume)
}

fn set_clock(time: Int) {
  @clock = time
  @plays_from = @night.now
  @cued_until = time
  @origin = none
  @latest = none
  @script = if @recording is some(recording) {
    recording.strokes.filter(at => at >= @night.now)
  } else {
    []
  }
}

// Nobody can play while they're in another tab or window.
task pause_when_away {
  loop {
    await Window.wait_for(["blur", "visibilitychange"])
    pause()
  }
}

// `time_stamp` is the event's own, since a busy page may hear of a tap well after it happened.
pub fn strike(time_stamp: F64) {
  // A test's tab draws a frame before every key, so no page test could tell this from `@clock`.
  claim before land(at) {
    @origin is some(start) and at == whole_ms(time_stamp - start) - preferences.lag
  }

  if @mode != :playing or @is_playback { return }
  zero = @origin else return
  stroke = land(whole_ms(time_stamp - zero) - preferences.lag)
  if stroke is :met(_) { @corrections[@night.round.index] = preferences.lag }
  Speaker.play(Note { voice: :snare }, time_stamp)
  if stroke is :met(lateness) and grade_of(lateness) == :perfect {
    Speaker.play(Note { voice: :chime }, time_stamp)
  }
}

fn land(at: Int) -> ignorable Stroke {
  claim before Night.strike(_, time) { time == at }

  stroke = @night.strike(at)
  @latest = (stroke, at)
  @stroke_count += 1
  stroke
}

fn whole_ms(time: F64) -> Int { time.round().to_int_clamped() }

task open_page { show_title(:shower) }

task keep_time {
  run while @mode is :title | :playing

  loop { step(await Window.next_frame()) }
}

fn step(frame_time: F64) {
  // A frame that was held up, as it is while the sounds are first made, still has its old time.
  zero = @origin else (window.performance.now() - F64(@clock))
  @origin = zero
  @clock = max(@clock, whole_ms(frame_time - zero))
  play_until(@clock)
  if @mode == :title {
    if @night.round.index >= rounds_per_sight { show_title(@night.weather) }
  } else if @night.is_over() {
    end_night()
  } else {
    cue_ahead(zero)
  }
}

fn play_until(time: Int) {
  claim @night.now >= time and @night.weather == old @night.weather

  while @script.first() is some(at) and at <= time { land(@script.remove(0)) }
  @night.advance(time)
}

fn cue_ahead(zero: F64) {
  // If the page has stalled, the notes that it slept through are dropped.
  from = max(@cued_until, @clock)
  @cued_until = @clock + lookahead
  for cue in cues_between(@night, from, @cued_until) { Speaker.play(cue.note, zero + F64(cue.at)) }
  for at in @script.filter(at => from <= at < @cued_until) {
    Speaker.play(Note { voice: :snare }, zero + F64(at))
  }
}

fn end_night() {
  proved require @night.is_over()

  if @is_playback { @is_new_best = false } else { save_night() }
  @mode = :finished
}

fn save_night() {
  // The demonstration is a recording too.
  proved require @night.is_over() and @recording is none

  @is_new_best = bests.record(@night.weather, tally(@night.rounds()).points)
  last_duet.keep(duet.of(@night))
}
