// The night that's being played, and the clock that drives it.
import ./bests
import ./duet { Duet }
import ./freeze
import ./last_duet
import ./music { Note, cues_between }
import ./night { Night, Stroke }
import ./preferences
import ./round { count_in_beats, round_count, rounds_per_sight }
import ./score { tally }
import ./speaker { Speaker }
import ./stage { Stage, lead_in, new_seed, sound_stroke, wake_speaker, whole_ms }
import ./weather { Weather }

// Behind the title, a demonstration plays in silence.
pub type Mode = title | playing | paused | finished

pub var mode = Mode.title
pub var night = Night(:shower, 0)

// The duet that's being played back, if there is one, and its strokes that are still to come.
var recording: Duet? = none
var script: List<Int> = []

// During a count-in, its clock is behind the night's own time.
pub var stage = Stage()

// The time when the latest count-in ends.
pub var plays_from = 0

pub var is_new_best = false

// The correction that this night's summary has set, if any. It's kept here to outlast a practice.
var taken_offer: Int? = none
pub live is_offer_in_force = @taken_offer == preferences.lag

// The timing correction under which each bolt's claps were met. A turn has only one, since changing
// it takes a pause, which starts the turn again.
pub var corrections = List.filled(round_count, 0)

pub live is_counting_in = @stage.clock < @plays_from
pub live is_playback = @recording is not none

// Taps that arrive late may still meet a clap, so it's called missed by this slower clock.
pub live judged_since_flash =
  @night.since_flash() - (if @is_playback { 0 } else { preferences.lag })

pub fn start(weather: Weather) {
  @night = Night(weather, new_seed())
  @recording = none
  count_in()
}

pub fn listen_to(performance: Duet) {
  @night = Night(performance.weather, performance.seed)
  @recording = performance
  count_in()
}

pub fn show_title(weather: Weather) {
  demonstration = duet.demonstration(weather, new_seed())
  @night = Night(weather, demonstration.seed)
  @recording = demonstration
  @mode = :title
  set_clock(0)
}

// After the last bolt there's nothing to come back to, so the night ends and its points are kept.
pub fn pause() {
  if @mode != :playing { return }
  if @stage.has_frozen() { freeze.wake() }
  if @night.turn() == :passing { skip_to_end() } else { @mode = :paused }
  Speaker.hush()
}

pub fn resume() {
  if @mode != :paused { return }
  @night.restart_turn()
  count_in()
}

pub fn skip_to_end() {
  play_until(@night.end_time())
  end_night()
}

// Sets the clock a few beats before the night's own time, and lets it run.
fn count_in() {
  set_clock(@night.now - count_in_beats * @night.weather.beat() - lead_in)
  @mode = :playing
  wake_speaker()
}

fn set_clock(time: Int) {
  @stage.set_clock(time)
  @plays_from = @night.now
  @script = if @recording is some(recording) {
    recording.strokes.filter(at => at >= @night.now)
  } else {
    []
  }
}

// Nobody can play while they're in another tab or window.
task pause_when_away {
  loop {
    await Window.wait_for(["blur", "visibilitychange"])
    pause()
  }
}

// `time_stamp` is the event's own, since a busy page may hear of a tap well after it happened.
pub fn strike(time_stamp: F64) {
  // A test's tab draws a frame before every key, so no page test could tell this from the clock.
  claim before land(at) {
    @stage.origin is some(start) and at == whole_ms(time_stamp - start) - preferences.lag
  }

  // A page that has frozen may hear of a stroke before the frame that pauses it.
  claim before land(_) { last Stage.has_frozen returned false }

  if @mode != :playing or @is_playback or @stage.has_frozen() { return }
  zero = @stage.origin else return
  stroke = land(whole_ms(time_stamp - zero) - preferences.lag)
  if stroke is :met(_) { @corrections[@night.round.index] = preferences.lag }
  sound_stroke(stroke, time_stamp)
}

fn land(at: Int) -> ignorable Stroke {
  claim before Night.strike(_, time) { time == at }

  stroke = @night.strike(at)
  @stage.show(stroke, at)
  stroke
}

task open_page { show_title(:shower) }

task keep_time {
  run while @mode is :title | :playing

  loop { step(await Window.next_frame()) }
}

fn step(frame_time: F64) {
  if @mode == :playing and @stage.has_frozen() { return pause() }
  zero = @stage.follow(frame_time)
  play_until(@stage.clock)
  if @mode == :title {
    if @night.round.index >= rounds_per_sight { show_title(@night.weather) }
  } else if @night.is_over() {
    end_night()
  } else {
    cue_ahead(zero)
  }
}

fn play_until(time: Int) {
  claim @night.now >= time and @night.weather == old @night.weather

  while @script.first() is some(at) and at <= time { land(@script.remove(0)) }
  @night.advance(time)
}

fn cue_ahead(zero: F64) {
  (from, to) = @stage.cue_ahead()
  for cue in cues_between(@night, from, to) { Speaker.play(cue.note, zero + F64(cue.at)) }
  for at in @script.filter(at => from <= at < to) {
    Speaker.play(Note { voice: :snare }, zero + F64(at))
  }
}

fn end_night() {
  proved require @night.is_over()

  if @is_playback { @is_new_best = false } else { save_night() }
  @taken_offer = none
  @mode = :finished
}

pub fn take_offer(lag: Int) {
  @taken_offer = if preferences.set_lag(lag) { lag } else { none }
}

fn save_night() {
  // The demonstration is a recording too.
  proved require @night.is_over() and @recording is none

  @is_new_best = bests.record(@night.weather, tally(@night.rounds()).points)
  last_duet.keep(duet.of(@night))
}
