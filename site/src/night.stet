// A whole game. Its times are in milliseconds since the first flash.
import random
import ./composer { compose, opening }
import ./meeting { Meeting }
import ./round { Round, RoundIndex, round_count, twist_at }
import ./weather { Weather }

// The thunder of the last bolt gets this long to die away.
const closing_beats = 3

// Whose turn it is. After the last bolt, the storm is passing.
pub type Turn = thunder | answer | passing

// What a stroke counted as. One that the storm wasn't listening for is free, and changes nothing.
pub type Stroke = met(lateness: Int) | stray | answered | free

pub type Night {
  pub readonly weather: Weather,
  pub readonly seed: u32,
  pub readonly earlier: List<Round> = [],
  pub readonly round: Round,
  pub readonly now: Int = 0,
}

pub fn Night.new(weather: Weather, seed: u32) -> Night {
  round = Round { index: 0, source: :opening, meeting: Meeting(opening(weather)) }
  Night { weather, seed, round }
}

pub fn Night.rounds(self) -> List<Round> { @earlier + [@round] }
pub fn Night.flash_time(self, index: RoundIndex) -> Int { index * 2 * @weather.turn() }
pub fn Night.since_flash(self) -> Int { @now - @flash_time(@round.index) }

pub fn Night.turn(self) -> Turn {
  if @since_flash() < @weather.turn() { return :thunder }
  if @round.is_last() { :passing } else { :answer }
}

pub fn Night.turn_start(self) -> Int {
  @flash_time(@round.index) + (if @turn() == :thunder { 0 } else { @weather.turn() })
}

pub fn Night.in_turn(self) -> Int { @now - @turn_start() }

pub fn Night.end_time(self) -> Int {
  @flash_time(round_count - 1) + @weather.turn() + closing_beats * @weather.beat()
}

pub fn Night.is_over(self) -> Bool { @now >= @end_time() }

// Lets time pass, and strikes each bolt that falls due. It never turns the time back.
pub fn Night.advance(edit self, to: Int) {
  @now = max(@now, to)
  while not @round.is_last() and @now >= @flash_time(@round.index + 1) {
    next = @next_round()
    @earlier.push(replace(edit @round, next))
  }
}

fn Night.next_round(self) -> Round {
  index = @round.index + 1
  (source, phrase) = @round.phrase()
  var rng = random.stream(@seed, index)
  Round { index, source, meeting: Meeting(compose(@weather, phrase, twist_at(index), edit rng)) }
}

// A stroke may be dated a little before or after `now`. It moves the time on only if it's in a
// later turn, and it can't count toward an earlier one.
pub fn Night.strike(edit self, at: Int) -> ignorable Stroke {
  @advance(at - at % @weather.turn())
  in_turn = at - @turn_start()
  if not @weather.is_listening(in_turn) { return :free }

  match @turn() {
    :thunder => {
      tap = @round.meeting.tap(in_turn)
      :met(@round.meeting.lateness(tap) else return :stray)
    }
    :answer => {
      @round.answer.push(in_turn)
      :answered
    }
    :passing => :free
  }
}

// Nobody can pick up a phrase in the middle, so a turn that was interrupted is played again.
pub fn Night.restart_turn(edit self) {
  match @turn() {
    :thunder => @round.meeting = Meeting(@round.meeting.bolt)
    :answer => @round.answer.clear()
    :passing => {}
  }

  @now = @turn_start()
}
