// The practice that's under way, which the conductor drives. It covers the title or a summary, and
// leaves the session behind it alone, so that they're as they were when it's gone.
import ./music { practice_cues_between }
import ./night { Night, Stroke }
import ./practice { Practice }
import ./preferences
import ./round { RoundIndex, Sight }
import ./scene { Scene }
import ./speed { Speed }
import ./stage { Stage, lead_in, new_seed, sound_cues, wake_speaker }
import ./weather { Weather }

// A practice from the title has this many of the storm's bolts.
const storm_lessons = 6

pub type Mode = off | choosing | playing | paused | finished

pub var mode = Mode.off
pub var practice = Practice(Night(:shower, 0), [0], :full)
pub var sight = Sight.fronts
pub var stage = Stage()

pub live is_running = @mode == :playing

// The choices are made in a dialog, so the screen that they came from is still there.
pub live has_screen = @mode is not :off | :choosing

// A count-in always leads to the flash, so `since_flash` is negative through it.
pub live scene = Scene {
  tempo: @practice.current.tempo,
  sight: @sight,
  seed: @practice.seed,
  index: @practice.lesson().index,
  bolt: @practice.lesson().bolt,
  meeting: @practice.current.meeting,
  plays_from: @practice.current.flash,
  flash_time: @practice.current.flash,
  since_flash: @stage.clock - @practice.current.flash,
}

// Offers the choices for practicing these bolts of a night.
pub fn offer(night: Night, indexes: [RoundIndex]) {
  @practice = Practice(night, indexes, preferences.speed)
  @sight = preferences.sight
  @mode = :choosing
}

// In a night that nobody plays, the storm makes up every bolt after its opening.
pub fn offer_storm(weather: Weather) {
  var night = Night(weather, new_seed())
  night.advance(night.end_time())
  offer(night, List.filled_by(storm_lessons, index => index))
}

pub fn choose_sight(choice: Sight) {
  @sight = choice
  preferences.set_sight(choice)
}

pub fn choose_speed(choice: Speed) {
  @practice.choose(choice)
  preferences.set_speed(choice)
}

// Starts the practice, or resumes it.
pub fn count_in() {
  if @mode is not :choosing | :paused { return }
  rewind()
  @mode = :playing
  wake_speaker()
}

// Unlike a night's turn, the try is taken back at once, so the map behind the pause is bare.
pub fn interrupt() {
  @practice.restart_try()
  rewind()
  @mode = :paused
}

fn rewind() { @stage.set_clock(@practice.current.start() - lead_in) }

pub fn skip() {
  if @mode != :paused { return }
  @practice.skip()
  if @practice.is_over { finish() } else { count_in() }
}

// The map behind the report is left bare.
pub fn finish() {
  rewind()
  @mode = :finished
}

pub fn leave() { @mode = :off }

// The stroke counts as made at `at`, and `arrived` is its time before the correction.
pub fn take_stroke(at: Int, arrived: Int) -> Stroke {
  claim before Practice.strike(_, time) { time == at }

  // A busy page may not have drawn a frame since the last try ended.
  @practice.advance(arrived)
  @stage.show(@practice.strike(at), at)
}

pub fn step(frame_time: F64) {
  zero = @stage.follow(frame_time)
  @practice.advance(@stage.clock)
  if @practice.is_over { return finish() }

  (from, to) = @stage.cue_ahead()
  sound_cues(practice_cues_between(@practice, from, to), zero)
}
