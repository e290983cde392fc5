// The practice that's under way, and the clock that drives it. It covers the title or a summary,
// and leaves the session behind it alone, so that they're as they were when it's gone.
import ./freeze
import ./music { practice_cues_between }
import ./night { Night, Stroke }
import ./practice { Practice }
import ./preferences
import ./round { RoundIndex, Sight }
import ./speaker { Speaker }
import ./speed { Speed }
import ./stage { Stage, lead_in, new_seed, sound_stroke, wake_speaker, whole_ms }
import ./weather { Weather }

pub type Mode = off | choosing | playing | paused | finished

pub var mode = Mode.off
pub var practice = Practice(Night(:shower, 0), [0], :full)
pub var sight = Sight.fronts
pub var stage = Stage()

// The choices are made in a dialog, so the screen that they came from is still there.
pub live has_screen = @mode is not :off | :choosing

// This is negative during a count-in.
pub live since_flash = @stage.clock - @practice.current.flash

// Taps that arrive late may still meet a clap, so it's called missed by this slower clock.
pub live judged_since_flash = @since_flash - preferences.lag

// Offers the choices for practicing these bolts of a night.
pub fn offer(night: Night, indexes: [RoundIndex]) {
  @practice = Practice(night, indexes, preferences.speed)
  @sight = preferences.sight
  @mode = :choosing
}

// In a night that nobody plays, the storm makes up every bolt after its opening.
pub fn offer_storm(weather: Weather) {
  var night = Night(weather, new_seed())
  night.advance(night.end_time())
  offer(night, [0, 1, 2, 3, 4, 5])
}

pub fn choose_sight(choice: Sight) {
  @sight = choice
  preferences.set_sight(choice)
}

pub fn choose_speed(choice: Speed) {
  @practice.choose(choice)
  preferences.set_speed(choice)
}

// Starts the practice, or resumes it.
pub fn count_in() {
  if @mode is not :choosing | :paused { return }
  rewind()
  @mode = :playing
  wake_speaker()
}

pub fn pause() {
  if @mode != :playing { return }
  if @stage.has_frozen() { freeze.wake() }
  @practice.restart_try()
  rewind()
  @mode = :paused
  Speaker.hush()
}

fn rewind() { @stage.set_clock(@practice.current.start() - lead_in) }

pub fn skip() {
  if @mode != :paused { return }
  @practice.skip()
  if @practice.is_over { finish() } else { count_in() }
}

// The map behind the report is left bare.
pub fn finish() {
  rewind()
  @mode = :finished
}

pub fn leave() { @mode = :off }

task pause_when_away {
  loop {
    await Window.wait_for(["blur", "visibilitychange"])
    pause()
  }
}

// `time_stamp` is the event's own, as in a night.
pub fn strike(time_stamp: F64) {
  claim before land(at) {
    @stage.origin is some(start) and at == whole_ms(time_stamp - start) - preferences.lag
  }

  claim before Practice.advance(_, _) { last Stage.has_frozen returned false }
  claim before land(_) { last Stage.has_frozen returned false }

  if @mode != :playing or @stage.has_frozen() { return }
  arrived = whole_ms(time_stamp - (@stage.origin else return))

  // A busy page may not have drawn a frame since the last try ended.
  @practice.advance(arrived)
  sound_stroke(land(arrived - preferences.lag), time_stamp)
}

fn land(at: Int) -> Stroke {
  claim before Practice.strike(_, time) { time == at }

  stroke = @practice.strike(at)
  @stage.show(stroke, at)
  stroke
}

task keep_time {
  run while @mode == :playing

  loop { step(await Window.next_frame()) }
}

fn step(frame_time: F64) {
  if @stage.has_frozen() { return pause() }
  zero = @stage.follow(frame_time)
  @practice.advance(@stage.clock)
  if @practice.is_over { return finish() }

  (from, to) = @stage.cue_ahead()
  for cue in practice_cues_between(@practice, from, to) {
    Speaker.play(cue.note, zero + F64(cue.at))
  }
}
