// A whole game. Its times are in milliseconds since the first flash.
import random
import ./bolt { Bolt }
import ./composer { can_be_met, compose, is_reply, opening }
import ./meeting { Meeting }
import ./round { Round, RoundIndex, Source, round_count, twist_at }
import ./weather { Weather }

// The thunder of the last bolt gets this long to die away.
const closing_beats = 3

// Counting turns from 0, this is the twelfth bolt's. Only claims use it.
const last_turn = 22

// Whose turn it is. After the last bolt, the storm is passing.
pub type Turn = thunder | answer | passing

// What a stroke counted as. One that the storm wasn't listening for is free, and changes nothing.
pub type Stroke = met(lateness: Int) | stray | answered | free

// Whether the storm was listening for each of a round's strokes, and for each of its claps.
spec fn is_in_earshot(weather: Weather, round: Round) -> Bool {
  can_be_met(weather, round.meeting.bolt)
    and (every tap in round.meeting.taps { weather.is_listening(tap.at) })
    and (every at in round.answer { weather.is_listening(at) })
}

// Whether a round's bolt was built from the answer before it, or failing that from the taps, and
// says which. This is spelled out apart from `Round.phrase`, which it checks.
spec fn follows(
  weather: Weather,
  before: Round,
  index: RoundIndex,
  source: Source,
  bolt: Bolt,
) -> Bool {
  opaque
  twist = twist_at(index)
  if before.answer.size > 0 {
    source == :answer and is_reply(weather, before.answer, twist, bolt)
  } else {
    source == (if before.meeting.taps.size > 0 { :taps } else { :silence })
      and is_reply(weather, before.meeting.taps.map(tap => tap.at), twist, bolt)
  }
}

spec fn is_next(weather: Weather, before: Round, after: Round) -> Bool {
  follows(weather, before, after.index, after.source, after.meeting.bolt)
}

pub type Night {
  pub readonly weather: Weather,
  pub readonly seed: u32,
  pub readonly earlier: List<Round> = [],
  pub readonly round: Round,
  pub readonly now: Int = 0,
}
  // The rounds come in order, and the current one is the one whose time it is.
  claim @earlier.size == @round.index and every i in 0..@earlier.size { @earlier[i].index == i }
  claim @now >= @round.index * 2 * @weather.turn()
  claim @round.index == round_count - 1 or @now < (@round.index + 1) * 2 * @weather.turn()
  claim is_in_earshot(@weather, @round)
    and every round in @earlier { is_in_earshot(@weather, round) }
  // Every bolt but the first is built from what was played in the round before.
  claim every i in 1..@earlier.size { is_next(@weather, @earlier[i - 1], @earlier[i]) }
  claim if @earlier.size > 0 { is_next(@weather, @earlier[@earlier.size - 1], @round) }

pub fn Night.new(weather: Weather, seed: u32) -> Night {
  round = Round { index: 0, source: :opening, meeting: Meeting(opening(weather)) }
  Night { weather, seed, round }
}

pub fn Night.rounds(self) -> List<Round> {
  claim result.size == @round.index + 1
  claim every i in 0..result.size { result[i] == round_at(self, i) }

  @earlier + [@round]
}

pub fn Night.flash_time(self, index: RoundIndex) -> Int { index * 2 * @weather.turn() }
pub fn Night.since_flash(self) -> Int { @now - @flash_time(@round.index) }

pub fn Night.turn(self) -> Turn {
  spec turns = @now / @weather.turn()
  claim (result == :passing) == (turns > last_turn)
  claim (result == :thunder) == (turns <= last_turn and turns % 2 == 0)

  if @since_flash() < @weather.turn() { return :thunder }
  if @round.is_last() { :passing } else { :answer }
}

pub fn Night.turn_start(self) -> Int {
  claim result == min(@now / @weather.turn(), last_turn + 1) * @weather.turn()

  @flash_time(@round.index) + (if @turn() == :thunder { 0 } else { @weather.turn() })
}

pub fn Night.in_turn(self) -> Int { @now - @turn_start() }

pub fn Night.end_time(self) -> Int {
  @flash_time(round_count - 1) + @weather.turn() + closing_beats * @weather.beat()
}

pub fn Night.is_over(self) -> Bool { @now >= @end_time() }

// Lets time pass, and strikes each bolt that falls due. It never turns the time back.
pub fn Night.advance(edit self, to: Int) {
  claim @now == max(old @now, to)
  claim has_only_waited(old self, self)

  spec start = self
  while not @round.is_last() and to >= @flash_time(@round.index + 1) {
    invariant has_only_waited(start, self) and start.now <= @now <= max(start.now, to)

    next = @next_round()
    @now = @flash_time(next.index)
    @earlier.push(replace(edit @round, next))
  }

  @now = max(@now, to)
}

// Whether `later` has all of the rounds of `night` just as they were, and no strokes in any others.
spec fn has_only_waited(night: Night, later: Night) -> Bool {
  later.weather == night.weather
    and later.seed == night.seed
    and later.round.index >= night.round.index
    and (every i in 0..=night.round.index { round_at(later, i) == round_at(night, i) })
    and (every i in (night.round.index + 1)..=later.round.index { is_unplayed(round_at(later, i)) })
}

spec fn round_at(night: Night, index: Int) -> Round {
  if 0 <= index < night.earlier.size { night.earlier[index] } else { night.round }
}

spec fn is_unplayed(round: Round) -> Bool {
  round.meeting.taps.size == 0 and round.meeting.first_open == 0 and round.answer.size == 0
}

fn Night.next_round(self) -> Round {
  proved require not @round.is_last()
  claim result.index == @round.index + 1 and is_unplayed(result)
  claim is_next(@weather, @round, result) and is_in_earshot(@weather, result)

  index = @round.index + 1
  (source, phrase) = @round.phrase()
  var rng = random.stream(@seed, index)
  Round { index, source, meeting: Meeting(compose(@weather, phrase, twist_at(index), edit rng)) }
}

// A stroke may be dated a little before or after `now`. It moves the time on only if it's in a
// later turn, and it can't count toward an earlier one.
pub fn Night.strike(edit self, at: Int) -> ignorable Stroke {
  // A stroke counts from 300 ms before beat 2 to 300 ms after beat 7, in any turn up to the last
  // bolt's, unless that turn is over.
  spec beat = (old @weather).beat()
  spec turn = at / (8 * beat)
  spec offset = at % (8 * beat)
  spec counts =
    at >= old @turn_start() and turn <= last_turn and 2 * beat - 300 <= offset <= 7 * beat + 300
  claim (result != :free) == counts
  claim if counts {
    @round.index == turn / 2 and (result == :answered) == (turn % 2 == 1)
  }

  // What it's said to be is what the meeting made of it.
  claim if result is :met(_) | :stray {
    @round.meeting.taps.last() is some(tap) and tap.at == offset and match tap.clap {
      some(clap) => result == :met(offset - @round.meeting.bolt.claps[clap].at)
      none => result == :stray
    }
  }

  // It's kept once, at the time when it was played, and it changes nothing else.
  spec waited = after_waiting(old self, at - offset)
  claim (@weather, @seed, @now) == (old @weather, old @seed, waited.now)
  claim @earlier == waited.earlier and @round.meeting.bolt == waited.round.meeting.bolt
  claim @round.answer == waited.round.answer + (if result == :answered { [offset] } else { [] })
  claim @round.meeting
    == if result is :free | :answered {
      waited.round.meeting
    } else {
      after_tap(waited.round.meeting, offset)
    }

  @advance(at - at % @weather.turn())
  in_turn = at - @turn_start()
  if not @weather.is_listening(in_turn) { return :free }

  match @turn() {
    :thunder => {
      tap = @round.meeting.tap(in_turn)
      :met(@round.meeting.lateness(tap) else return :stray)
    }
    :answer => {
      @round.answer.push(in_turn)
      :answered
    }
    :passing => :free
  }
}

// A claim can't call a function that edits, so it calls these two.
fn after_waiting(take night: Night, to: Int) -> Night {
  night.advance(to)
  night
}

pub fn after_tap(take meeting: Meeting, at: Int) -> Meeting {
  meeting.tap(at)
  meeting
}

// Nobody can pick up a phrase in the middle, so a turn that was interrupted is played again.
pub fn Night.restart_turn(edit self) {
  claim (@weather, @seed, @now) == (old @weather, old @seed, old @turn_start())
  claim @earlier == old @earlier and @round.meeting.bolt == old @round.meeting.bolt
  claim if @turn() == :thunder {
    @round.meeting.taps.is_empty() and @round.meeting.first_open == 0
  } else {
    @round.meeting == old @round.meeting
  }

  claim @round.answer == if @turn() == :answer { [] } else { old @round.answer }

  match @turn() {
    :thunder => @round.meeting = Meeting(@round.meeting.bolt)
    :answer => @round.answer.clear()
    :passing => {}
  }

  @now = @turn_start()
}
