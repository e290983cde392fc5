// In a shower, a turn is 6 seconds, so the answer starts at 6000 and the second flash is at 12000.
fn played(strokes: [Int], until: Int) -> Night {
  var night = Night(:shower, 7)
  for at in strokes { night.strike(at) }
  night.advance(until)
  night
}

fn clap_times(night: Night) -> List<Int> { night.round.bolt().claps.map(clap => clap.at) }

test "the next bolt is built from the answer" {
  night = played([2250, 7500, 7875, 9000, 11_250], 12_000)
  expect night.round.source == :answer
  expect clap_times(night) == [1500, 1875, 3000, 5250]
}

test "without an answer, it's built from the taps as they were played, and not as they were due" {
  night = played([1875, 2625, 3375, 4875], 12_000)
  expect clap_times(Night(:shower, 7)) != [1875, 2625, 3375, 4875]
  expect night.round.source == :taps
  expect clap_times(night) == [1875, 2625, 3375, 4875]
}

test "every bolt of a night is built from the round before it, in every storm" {
  weather = each(Weather.all)
  is_answered = each(true, false)
  (beat, step) = (weather.beat(), weather.beat() / weather.steps)

  // No two rounds have the same phrase, and none is its own mirror image.
  var night = Night(weather, 7)
  for index in 1..12 {
    phrase = [2 * beat, 3 * beat + index % 4 * step, 5 * beat + index / 4 * step]
    before = (index - 1) * 16 * beat
    if is_answered { night.strike(before + 7 * beat) }
    for at in phrase {
      night.strike(before + (if is_answered { 8 * beat } else { 0 }) + at)
    }

    night.advance(index * 16 * beat)

    yours = night.round.bolt().forks().filter(fork => fork.author == :drummer)
    is_backward = index is 7 | 10
    expect night.round.index == index
    expect night.round.source == if is_answered { :answer } else { :taps }
    expect yours.map(fork => fork.delay())
      == phrase.map(at => if is_backward { 9 * beat - at } else { at }).sorted()
  }
}

test "the storm adds a clap to four bolts, and an accent to two" {
  var night = Night(:shower, 7), claps = List<Int>(), accents = List<Int>()
  for index in 1..12 {
    for at in [1500, 3000, 4500] { night.strike(index * 12_000 - 6000 + at) }
    night.advance(index * 12_000)
    claps.push(night.round.bolt().claps.size)
    accents.push(night.round.bolt().claps.count(clap => clap.is_accent()))
  }

  expect claps == [3, 4, 3, 3, 4, 3, 3, 3, 4, 3, 4]
  expect accents == [0, 0, 1, 0, 0, 1, 0, 0, 0, 0, 0]
}

test "after silence, the storm makes up a phrase" {
  night = played([], 12_000)
  expect night.round.source == :silence and clap_times(night).size == 4
}

test "a stroke counts for what its turn is" {
  var night = Night(:shower, 7)
  first = clap_times(night)[0]
  expect night.strike(1199) == :free
  expect night.strike(first - 20) == :met(-20)
  expect night.strike(first + 20) == :stray
  expect night.strike(5551) == :free and night.strike(7199) == :free
  expect night.strike(7200) == :answered and night.strike(11_550) == :answered
  expect night.strike(11_551) == :free
  expect night.round.meeting.taps.size == 2 and night.round.answer == [1200, 5550]
}

test "a stroke during a count-in doesn't count toward the turn before" {
  var night = played([7500], 8000)
  night.restart_turn()
  expect night.strike(4500) == :free
  expect night.round.meeting.taps.is_empty()
}

test "restarting a turn forgets that turn's strokes and no others" {
  var night = played([2250, 7500], 8000)
  night.restart_turn()
  expect night.now == 6000 and night.round.answer.is_empty()
  expect night.round.meeting.taps.size == 1

  night = played([2250, 13_500], 14_000)
  before = clap_times(night)
  night.restart_turn()
  expect night.now == 12_000 and night.round.meeting.taps.is_empty()
  expect clap_times(night) == before and night.earlier[0].meeting.taps.size == 1
}

test "a night has twelve bolts, four for each sight, and the last has no answer" {
  var night = played([], 139_500)
  expect night.turn() == :passing and night.strike(139_500) == :free and not night.is_over()
  night.advance(140_250)
  expect night.is_over()
  expect night.rounds().map(round => round.sight().multiplier)
    == [1, 1, 1, 1, 2, 2, 2, 2, 3, 3, 3, 3]
}

test "whatever the drummer answers, tapping on each clap meets them all" (
  weather: Weather,
  seed: u32,
  strokes: List<u16>,
) {
  var night = Night(weather, seed)
  for index in 0..round_count {
    flash = night.flash_time(index)
    night.advance(flash)
    for at in clap_times(night) { expect night.strike(flash + at) == :met(0) }
    for at in strokes {
      night.strike(flash + weather.turn() + Int(at) % weather.turn())
    }
  }
}
