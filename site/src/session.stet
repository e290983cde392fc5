// The night that's being played, which may be a recording. The conductor drives it.
import ./bests
import ./duet { Duet }
import ./last_duet
import ./music { Cue, Note, cues_between }
import ./night { Night, Stroke }
import ./round { count_in_beats, rounds_per_sight }
import ./scene { Scene }
import ./score { tally }
import ./stage { Stage, lead_in, new_seed, sound_cues, wake_speaker }
import ./tempo { Tempo }
import ./timing_offer
import ./weather { Weather }

// Behind the title, a demonstration plays in silence.
pub type Mode = title | playing | paused | finished

pub var mode = Mode.title
pub var night = Night(:shower, 0)

// The duet that's being played back, if there is one, and its strokes that are still to come.
var recording: Duet? = none
var script: List<Int> = []

// During a count-in, its clock is behind the night's own time.
pub var stage = Stage()

// The time when the latest count-in ends.
var plays_from = 0

pub var is_new_best = false

pub live is_running = @mode is :title | :playing
pub live is_playback = @recording is not none

// A count-in may lead to an answer, and the night's own time stands still through it.
pub live scene = Scene {
  tempo: Tempo { weather: @night.weather },
  sight: @night.round.sight(),
  seed: @night.seed,
  index: @night.round.index,
  bolt: @night.round.bolt(),
  meeting: @night.round.meeting,
  plays_from: @plays_from,
  flash_time: @night.flash_time(@night.round.index),
  since_flash: @night.since_flash(),
}

pub fn start(weather: Weather) {
  @night = Night(weather, new_seed())
  @recording = none
  count_in()
}

pub fn listen_to(performance: Duet) {
  @night = Night(performance.weather, performance.seed)
  @recording = performance
  count_in()
}

pub fn show_title(weather: Weather) {
  demonstration = duet.demonstration(weather, new_seed())
  @night = Night(weather, demonstration.seed)
  @recording = demonstration
  @mode = :title
  set_clock(0)
}

// The map stays as it is until the night resumes. After the last bolt there's nothing to come back
// to, so the night ends and its points are kept.
pub fn interrupt() {
  if @night.turn() == :passing { skip_to_end() } else { @mode = :paused }
}

pub fn resume() {
  if @mode != :paused { return }
  @night.restart_turn()
  count_in()
}

pub fn skip_to_end() {
  play_until(@night.end_time())
  end_night()
}

// Sets the clock a few beats before the night's own time, and lets it run.
fn count_in() {
  set_clock(@night.now - count_in_beats * @night.weather.beat() - lead_in)
  @mode = :playing
  wake_speaker()
}

fn set_clock(time: Int) {
  @stage.set_clock(time)
  @plays_from = @night.now
  @script = if @recording is some(recording) {
    recording.strokes.filter(at => at >= @night.now)
  } else {
    []
  }
}

task open_page { show_title(:shower) }

pub fn take_stroke(at: Int) -> Stroke {
  claim before Night.strike(_, time) { time == at }

  stroke = @stage.show(@night.strike(at), at)
  if stroke is :met(_) { timing_offer.note_clap_met(@night.round.index) }
  stroke
}

pub fn step(frame_time: F64) {
  zero = @stage.follow(frame_time)
  play_until(@stage.clock)
  if @mode == :title {
    if @night.round.index >= rounds_per_sight { show_title(@night.weather) }
  } else if @night.is_over() {
    end_night()
  } else {
    (from, to) = @stage.cue_ahead()
    sound_cues(cues_between(@night, from, to) + recorded_cues_between(from, to), zero)
  }
}

fn recorded_cues_between(from: Int, to: Int) -> List<Cue> {
  @script.filter(at => from <= at < to).map(at => Cue { at, note: Note { voice: :snare } })
}

fn play_until(time: Int) {
  claim @night.now >= time and @night.weather == old @night.weather

  while @script.first() is some(at) and at <= time { play_recorded(@script.remove(0)) }
  @night.advance(time)
}

fn play_recorded(at: Int) { @stage.show(@night.strike(at), at) }

fn end_night() {
  proved require @night.is_over()

  if @is_playback { @is_new_best = false } else { save_night() }
  timing_offer.note_night_ended()
  @mode = :finished
}

fn save_night() {
  // The demonstration is a recording too.
  proved require @night.is_over() and @recording is none

  @is_new_best = bests.record(@night.weather, tally(@night.rounds()).points)
  last_duet.keep(duet.of(@night))
}
