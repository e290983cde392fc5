// Runs the night or the practice that's on screen. It hears the frames, the strokes and the pauses,
// and does what's the same for both. What differs is in session and rehearsal.
import ./freeze
import ./preferences
import ./rehearsal
import ./session
import ./speaker { Speaker }
import ./stage { Stage, sound_stroke, whole_ms }

pub live stage = if rehearsal.has_screen { rehearsal.stage } else { session.stage }
pub live scene = if rehearsal.has_screen { rehearsal.scene } else { session.scene }

pub live is_playing = if rehearsal.has_screen {
  rehearsal.mode == :playing
} else {
  session.mode == :playing
}

pub live is_paused = session.mode == :paused or rehearsal.mode == :paused
pub live is_counting_in = @stage.clock < @scene.plays_from
pub live has_flashed = @stage.clock >= @scene.flash_time

// A recording has its own strokes, though one of its bolts can be practiced.
pub live has_drum = rehearsal.has_screen or not session.is_playback

// Taps that arrive late may still meet a clap, so it's called missed by this slower clock.
pub live judged_since_flash =
  @scene.since_flash - (if @has_drum { preferences.correction } else { 0 })

pub fn pause() {
  if not @is_playing { return }
  if @stage.has_frozen() { freeze.wake() }
  if rehearsal.has_screen { rehearsal.interrupt() } else { session.interrupt() }
  Speaker.hush()
}

// Nobody can play while they're in another tab or window.
task pause_when_away {
  loop {
    await Window.wait_for(["blur", "visibilitychange"])
    pause()
  }
}

// The demonstration isn't paused by a freeze, and it goes on unseen behind a practice.
task keep_time {
  run while session.is_running or rehearsal.is_running

  loop {
    frame_time = await Window.next_frame()
    if @is_playing and @stage.has_frozen() { pause() }
    if session.is_running { session.step(frame_time) }
    if rehearsal.is_running { rehearsal.step(frame_time) }
  }
}

// `time_stamp` is the event's own, since a busy page may hear of a tap well after it happened.
pub fn strike(time_stamp: F64) {
  // A test's tab draws a frame before every key, so no page test could tell this from the clock.
  claim before session.take_stroke(at) {
    is_dated(at, time_stamp, session.stage, preferences.correction)
  }

  claim before rehearsal.take_stroke(at, _) {
    is_dated(at, time_stamp, rehearsal.stage, preferences.correction)
  }

  // A page that has frozen may hear of a stroke before the frame that pauses it. The stage that's
  // asked has to be the one on screen, since the other may be drawing or standing still.
  claim before session.take_stroke(_) { last Stage.has_frozen returned false }
  claim before rehearsal.take_stroke(_, _) { last Stage.has_frozen returned false }
  claim before Stage.has_frozen(asked) {
    identical(asked, if rehearsal.has_screen { rehearsal.stage } else { session.stage })
  }

  if not @is_playing or not @has_drum or @stage.has_frozen() { return }
  arrived = whole_ms(time_stamp - (@stage.origin else return))
  at = arrived - preferences.correction
  stroke = if rehearsal.has_screen {
    rehearsal.take_stroke(at, arrived)
  } else {
    session.take_stroke(at)
  }

  sound_stroke(stroke, time_stamp)
}

// Whether `at` is the time of the stamp on this stage's clock, less the correction.
spec fn is_dated(at: Int, time_stamp: F64, stage: Stage, correction: Int) -> Bool {
  stage.origin is some(start) and at == whole_ms(time_stamp - start) - correction
}
