// Some of a night's bolts, each of which is tried until it's learned. Times are in milliseconds
// since the first flash.
import ./bolt { Bolt }
import ./meeting { Meeting }
import ./night { Night, Stroke }
import ./round { RoundIndex, count_in_beats }
import ./speed { Speed }
import ./tempo { Tempo }
import ./weather { Weather }

// This many failed tries in a row make the next one slower.
const patience = 2

pub table Outcome | title: Str {
  unfinished      | "Unfinished"
  learned         | "Learned"
  skipped         | "Skipped"
}

// One bolt, as it was at full speed, and how it has gone. Listening doesn't count as a try.
pub data Lesson { index: RoundIndex, bolt: Bolt, tries: Int = 0, outcome: Outcome = :unfinished }

// One try at the lesson in this position. Its count-in leads up to `flash`.
pub data Attempt { position: Size, tempo: Tempo, flash: Int, meeting: Meeting }

pub fn Attempt.start(self) -> Int { @flash - count_in_beats * @tempo.beat() }
pub fn Attempt.end(self) -> Int { @flash + @tempo.turn() }

pub type Showing = listening | clean | failed

pub fn Attempt.showing(self) -> Showing {
  if @meeting.taps.is_empty() { return :listening }
  if @meeting.is_clean() { :clean } else { :failed }
}

pub type Practice {
  pub readonly weather: Weather,
  pub readonly seed: u32,
  pub readonly lessons: List<Lesson>,
  // The speed at which a bolt is learned. Failures may have made the current try slower.
  pub readonly chosen: Speed,
  pub readonly current: Attempt,
  // The last try that was finished, unless its bolt or the next has since been skipped.
  pub readonly last: Attempt? = none,
  pub readonly is_over: Bool = false,
  failures: Int = 0,
}

// `indexes` says which of the night's bolts to take.
pub fn Practice.new(night: Night, indexes: [RoundIndex], chosen: Speed) -> Practice {
  require indexes.size > 0

  rounds = night.rounds()
  lessons = indexes.map(index => Lesson { index, bolt: rounds[index].meeting.bolt })
  tempo = Tempo { weather: night.weather, speed: chosen }
  current = Attempt {
    position: 0,
    tempo,
    flash: 0,
    meeting: Meeting(lessons[0].bolt.slowed(chosen)),
  }

  Practice { weather: night.weather, seed: night.seed, lessons, chosen, current }
}

// The bolts that had a missed clap or a stray, in order.
pub fn missed_bolts(night: Night) -> List<RoundIndex> {
  night.rounds().filter(round => not round.meeting.is_clean()).map(round => round.index)
}

pub fn Practice.lesson(self) -> read Lesson { @lessons[@current.position] }

// A stroke counts only in the current try, so let the time pass first.
pub fn Practice.strike(edit self, at: Int) -> ignorable Stroke {
  since_flash = at - @current.flash
  if @is_over or not @current.tempo.is_listening(since_flash) { return :free }
  tap = @current.meeting.tap(since_flash)
  :met(@current.meeting.lateness(tap) else return :stray)
}

// Lets time pass, and judges each try that ends.
pub fn Practice.advance(edit self, to: Int) {
  while not @is_over and to >= @current.end() { @judge() }
}

fn Practice.judge(edit self) {
  (position, speed, end) = (@current.position, @current.tempo.speed, @current.end())
  showing = @current.showing()
  @last = @current
  if showing != :listening { @lessons[position].tries += 1 }

  match showing {
    :listening => @line_up(position, speed, end)
    :clean if speed == @chosen => @move_on(:learned, end)
    :clean => {
      @failures = 0
      @line_up(position, speed.faster(), end)
    }
    :failed => {
      @failures = (@failures + 1) % patience
      @line_up(position, if @failures == 0 { speed.slower() } else { speed }, end)
    }
  }
}

fn Practice.move_on(edit self, outcome: Outcome, start: Int) {
  position = @current.position
  @lessons[position].outcome = outcome
  @failures = 0
  @is_over = position + 1 == @lessons.size
  if not @is_over { @line_up(position + 1, @chosen, start) }
}

// Puts a fresh try in place of the current one. Its count-in begins at `start`.
fn Practice.line_up(edit self, position: Size, speed: Speed, start: Int) {
  tempo = Tempo { weather: @weather, speed }
  meeting = Meeting(@lessons[position].bolt.slowed(speed))
  @current = Attempt { position, tempo, flash: start + count_in_beats * tempo.beat(), meeting }
}

// Forgets the current try's strokes, without counting it.
pub fn Practice.restart_try(edit self) { @current.meeting = Meeting(@current.meeting.bolt) }

// Choosing the same speed again is a change only for someone whom failures have slowed.
pub fn Practice.choose(edit self, speed: Speed) {
  if speed == @chosen and speed == @current.tempo.speed { return }
  @chosen = speed
  @failures = 0
  @line_up(@current.position, speed, @current.start())
}

pub fn Practice.skip(edit self) {
  if @is_over { return }
  @last = none
  @move_on(:skipped, @current.start())
}
