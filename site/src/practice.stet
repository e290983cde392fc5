// Some of a night's bolts, each of which is tried until it's learned. Times are in milliseconds
// since the first flash.
import ./bolt { Bolt, is_at_speed }
import ./composer { can_be_met }
import ./meeting { Meeting, is_flawless }
import ./night { Night, Stroke, after_tap }
import ./round { RoundIndex, count_in_beats }
import ./speed { Speed }
import ./tempo { Tempo, is_fair }
import ./weather { Weather }

// This many failed tries in a row make the next one slower.
const patience = 2

pub table Outcome | title: Str {
  unfinished      | "Unfinished"
  learned         | "Learned"
  skipped         | "Skipped"
}

// One bolt, as it was at full speed, and how it has gone. Listening doesn't count as a try.
pub data Lesson { index: RoundIndex, bolt: Bolt, tries: Int = 0, outcome: Outcome = :unfinished }

// One try at the lesson in this position. Its count-in leads up to `flash`.
pub data Attempt { position: Size, tempo: Tempo, flash: Int, meeting: Meeting }

pub fn Attempt.start(self) -> Int { @flash - count_in_beats * @tempo.beat() }
pub fn Attempt.end(self) -> Int { @flash + @tempo.turn() }

pub type Showing = listening | clean | failed

pub fn Attempt.showing(self) -> Showing {
  if @meeting.taps.is_empty() { return :listening }
  if @meeting.is_clean() { :clean } else { :failed }
}

pub type Practice {
  pub readonly weather: Weather,
  pub readonly seed: u32,
  pub readonly lessons: List<Lesson>,
  // The speed at which a bolt is learned. Failures may have made the current try slower.
  pub readonly chosen: Speed,
  pub readonly current: Attempt,
  // The last try that was finished, unless its bolt or the next has since been skipped.
  pub readonly last: Attempt? = none,
  pub readonly is_over: Bool = false,
  failures: Int = 0,
}
  claim @current.position < @lessons.size and @current.tempo.weather == @weather
  claim 0 <= @failures < patience and Int(@current.tempo.speed) >= Int(@chosen)
  // Whatever order the speeds are listed in, nobody is hurried past the one that they chose.
  claim @current.tempo.beat() >= Tempo { weather: @weather, speed: @chosen }.beat()
  // A try has just its lesson's forks, and each of its claps can be met.
  claim is_at_speed(@lessons[@current.position].bolt, @current.tempo.speed, @current.meeting.bolt)
  claim is_fair(@current.tempo, @current.meeting.bolt)
  claim every lesson in @lessons { can_be_met(@weather, lesson.bolt) }
  claim every pub method { is_earned(old self, self) }

// Whether the bolts are all still there, and any that's newly learned was the one being tried, at
// the chosen speed, with every clap met and no stray.
spec fn is_earned(before: Practice, after: Practice) -> Bool {
  after.lessons.size == before.lessons.size and every i in 0..before.lessons.size {
    (was, now) = (before.lessons[i], after.lessons[i])
    now.index == was.index
      and now.bolt == was.bolt
      and if now.outcome == :learned and was.outcome != :learned {
        i == before.current.position
          and before.current.tempo.speed == before.chosen
          and is_flawless(before.current.meeting)
      }
  }
}

// `indexes` says which of the night's bolts to take.
pub fn Practice.new(night: Night, indexes: [RoundIndex], chosen: Speed) -> Practice {
  require indexes.size > 0
  claim result.lessons.size == indexes.size and every i, lesson in result.lessons {
    lesson == Lesson { index: indexes[i], bolt: night.rounds()[indexes[i]].meeting.bolt }
  }

  claim (result.chosen, result.current.tempo.speed) == (chosen, chosen)
  claim result.current.position == 0 and result.current.meeting.taps.is_empty()

  rounds = night.rounds()
  lessons = indexes.map(index => Lesson { index, bolt: rounds[index].meeting.bolt })
  tempo = Tempo { weather: night.weather, speed: chosen }
  current = Attempt {
    position: 0,
    tempo,
    flash: 0,
    meeting: Meeting(lessons[0].bolt.at_speed(chosen)),
  }

  Practice { weather: night.weather, seed: night.seed, lessons, chosen, current }
}

// The bolts that had a missed clap or a stray, in order.
pub fn missed_bolts(night: Night) -> List<RoundIndex> {
  claim result
    == night.rounds().filter(round => not is_flawless(round.meeting)).map(round => round.index)

  night.rounds().filter(round => not round.meeting.is_clean()).map(round => round.index)
}

pub fn Practice.lesson(self) -> read Lesson { @lessons[@current.position] }

// A stroke counts only in the current try, so let the time pass first.
pub fn Practice.strike(edit self, at: Int) -> ignorable Stroke {
  spec offset = at - old @current.flash
  claim (result != :free) == (not old @is_over and (old @current).tempo.is_listening(offset))
  claim @current.meeting
    == if result == :free { old @current.meeting } else { after_tap(old @current.meeting, offset) }
  claim @lessons == old @lessons and (@chosen, @current.tempo) == (old @chosen, old @current.tempo)

  since_flash = at - @current.flash
  if @is_over or not @current.tempo.is_listening(since_flash) { return :free }
  tap = @current.meeting.tap(since_flash)
  :met(@current.meeting.lateness(tap) else return :stray)
}

// Lets time pass, and judges each try that ends.
pub fn Practice.advance(edit self, to: Int) {
  claim @is_over or to < @current.end()
  claim if to < (old @current).end() { identical(self, old self) }

  spec start = self
  while not @is_over and to >= @current.end() {
    invariant is_earned(start, self)
    invariant identical(self, start)
      or (to >= start.current.end() and (@is_over or @current.meeting.taps.is_empty()))

    @judge()
  }
}

fn Practice.judge(edit self) {
  spec tried = old @current
  spec counts = tried.meeting.taps.size > 0
  spec is_clean = counts and is_flawless(tried.meeting)
  spec is_learned = is_clean and tried.tempo.speed == old @chosen
  proved require not @is_over

  // Only the bolt that was tried changes, and not if the drummer only listened.
  claim @lessons.size == old @lessons.size and every i, was in old @lessons {
    @lessons[i]
      == if i == tried.position and counts {
        Lesson {
          ..was,
          tries: was.tries + 1,
          outcome: if is_learned { :learned } else { was.outcome },
        }
      } else {
        was
      }
  }

  spec is_second_failure = counts and not is_clean and old @failures == 1
  claim @failures
    == if not counts { old @failures } else if is_clean or is_second_failure { 0 } else { 1 }

  claim if is_second_failure and not is_slowest(tried.tempo.speed) {
    is_a_step_slower(@current.tempo.speed, tried.tempo.speed)
  } else if is_clean and not is_learned {
    is_a_step_slower(tried.tempo.speed, @current.tempo.speed)
  } else {
    @current.tempo.speed == tried.tempo.speed
  }

  claim @chosen == old @chosen and @is_over == (is_learned and tried.position == @lessons.size - 1)
  claim if not @is_over {
    @current.position == tried.position + (if is_learned { 1 } else { 0 })
      and @current.start() == tried.end()
      and @current.meeting.taps.is_empty()
  }

  (position, speed, end) = (@current.position, @current.tempo.speed, @current.end())
  showing = @current.showing()
  @last = @current
  if showing != :listening { @lessons[position].tries += 1 }

  match showing {
    :listening => @current = @fresh_try(position, speed, end)
    :clean if speed == @chosen => @move_on(:learned, end)
    :clean => {
      @failures = 0
      @current = @fresh_try(position, speed.faster(), end)
    }
    :failed => {
      @failures = (@failures + 1) % patience
      @current = @fresh_try(position, if @failures == 0 { speed.slower() } else { speed }, end)
    }
  }
}

// The code goes by a speed's place in the table, so these two go by how far off it is.
spec fn is_slowest(speed: Speed) -> Bool {
  every other: Speed { other.tenths <= speed.tenths }
}

spec fn is_a_step_slower(slow: Speed, fast: Speed) -> Bool {
  fast.tenths < slow.tenths
    and every other: Speed { not (fast.tenths < other.tenths < slow.tenths) }
}

fn Practice.move_on(edit self, outcome: Outcome, start: Int) {
  position = @current.position
  @lessons[position].outcome = outcome
  @failures = 0
  @is_over = position + 1 == @lessons.size
  if not @is_over { @current = @fresh_try(position + 1, @chosen, start) }
}

// A try whose count-in begins at `start`.
fn Practice.fresh_try(self, position: Size, speed: Speed, start: Int) -> Attempt {
  tempo = Tempo { weather: @weather, speed }
  meeting = Meeting(@lessons[position].bolt.at_speed(speed))
  Attempt { position, tempo, flash: start + count_in_beats * tempo.beat(), meeting }
}

// Forgets the current try's strokes, without counting it.
pub fn Practice.restart_try(edit self) {
  claim identical(self, Practice { ..old self, current: @current })
  claim @current.meeting.taps.is_empty() and @current.meeting.first_open == 0
  claim (@current.position, @current.tempo) == (old @current.position, old @current.tempo)

  @current.meeting = Meeting(@current.meeting.bolt)
}

// Choosing the same speed again is a change only for someone whom failures have slowed.
pub fn Practice.choose(edit self, speed: Speed) {
  claim (@chosen, @current.tempo.speed) == (speed, speed) and @lessons == old @lessons
  claim if speed != old @chosen { @failures == 0 and @current.meeting.taps.is_empty() }

  if speed == @chosen and speed == @current.tempo.speed { return }
  @current = @fresh_try(@current.position, speed, @current.start())
  @chosen = speed
  @failures = 0
}

pub fn Practice.skip(edit self) {
  if @is_over { return }
  @last = none
  @move_on(:skipped, @current.start())
}
