import ./helpers { played_round }
import ./night { Night }
import ./weather { Weather }

test "the average lateness and the lean come from the clean bolts' taps, and from no others" {
  rounds = [
    played_round(0, [1510, 3020, 4530]),
    played_round(1, [1630, 3130]),
    played_round(2, [1630, 2200, 3130, 4630]),
    played_round(3, [1560, 3060, 4560]),
  ]
  expect average_lateness(rounds) == 40 and lean_of(rounds, [0, 200, 200, -20]) == 30
  expect average_lateness(rounds[1..3]) is none
}

test "an average is rounded toward zero, and someone who met no clap has none" {
  rounds = [
    played_round(0, [1520, 3000, 4500]),
    played_round(4, [2000, 3100]),
    played_round(8, [2000]),
  ]
  expect average_lateness(rounds) == 6
  expect average_lateness([played_round(0, [2000])]) is none
}

// How one bolt is played: the slider, the claps that are skipped, and the answer's grid steps.
type Skips = List<u8> where it.size <= 2
data Exchange { correction: Correction, skips: Skips, answer: List<u8> }
type Exchanges = List<Exchange> where it.size <= round_count
type Delay = Int where -400 <= it <= 400

test "someone who taps each clap at most once, with one delay, is only offered that delay" (
  weather: Weather,
  seed: u32,
  delay: Delay,
  exchanges: Exchanges,
  correction: Correction,
) {
  var night = Night(weather, seed), corrections = List.filled(round_count, 0)
  var is_measurable = false
  for index, exchange in exchanges {
    flash = night.flash_time(index)
    night.advance(flash)
    corrections[index] = exchange.correction
    claps = night.round.bolt().claps.map(clap => clap.at)
    for i, at in claps {
      if exchange.skips.any(skip => Int(skip) % claps.size == i) { continue }
      night.strike(flash + at + delay - exchange.correction)
    }

    // No tap that's within 9 ms of its clap can be taken for another.
    if exchange.skips.is_empty() and (delay - exchange.correction).abs() <= 9 {
      is_measurable = true
    }

    step = weather.beat() / weather.steps
    for place in exchange.answer {
      night.strike(
        flash + weather.turn() + 2 * weather.beat() + Int(place) % (5 * weather.steps) * step
      )
    }
  }

  if lean_of(night.rounds(), corrections) is some(lean) {
    expect lean == delay
    if offer(lean, correction) is some(offered) { expect offered == delay.clamp(-200, 200) }
  } else {
    expect not is_measurable
  }
}
