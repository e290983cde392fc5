// In a shower, a beat is 750 ms or 250 m, and the grid has a place every 375 ms.
fn reply(phrase: [Int], twist: Twist, seed: Int = 1) -> Bolt {
  var rng = random.new(seed)
  compose(:shower, phrase, twist, edit rng)
}

fn times(bolt: Bolt) -> List<Int> { bolt.claps.map(clap => clap.at) }

test "an echo of a phrase on the grid is that phrase" {
  expect times(reply([1500, 1875, 3000, 5250], :echo)) == [1500, 1875, 3000, 5250]
}

test "an echo keeps a quarter of how early or late each stroke was" {
  expect times(reply([1560, 2880, 5550], :echo)) == [1515, 2970, 5325]
}

test "a squall and a tempest keep a quarter too, on their own grids" {
  var rng = random.new(1)
  expect times(compose(:squall, [1500, 2220, 3240, 6600], :echo, edit rng))
    == [1725, 2130, 3285, 6375]
  expect times(compose(:tempest, [1140, 2220, 2640, 5340], :echo, edit rng))
    == [1365, 2175, 2685, 5115]
}

test "every stroke that's heard is pulled three quarters of the way to the nearest place" {
  // These are the first and last places on the grid, and the step between places.
  (weather, first, last, step) = each(
    (Weather.shower, 1500, 5250, 375),
    (Weather.squall, 1800, 6300, 300),
    (Weather.tempest, 1440, 5040, 180),
  )
  for at in (first - 300)..=(last + 300) {
    // A stroke that's halfway between two places may go to either.
    var wanted = List<F64>()
    for place in first..=last by step {
      if 2 * (at.clamp(first, last) - place).abs() <= step + 1 {
        wanted.push(F64(at) + 0.75 * F64(place - at))
      }
    }

    heard = F64(echo_of(weather, at, :echo).delay())
    expect wanted.any(time => (time - heard).abs() < 3.0)
    expect F64(echo_of(weather, at, :mirror).delay()) == F64(first + last) - heard
  }
}

test "two strokes that are too close to play come back as one accent" {
  bolt = reply([1500, 3000, 3090, 4500], :echo)
  expect times(bolt) == [1500, 3000, 4500]
  expect bolt.claps.map(clap => clap.is_accent()) == [false, true, false]
}

test "a mirror plays the phrase backward" {
  expect times(reply([1500, 1875, 3000], :mirror)) == [3750, 4875, 5250]
}

test "a flourish adds a clap between the beats" (seed: u8) {
  added = times(reply([1500, 1875, 3000], :flourish, seed: seed))
    .filter(at => at is not (1500 | 1875 | 3000))
  expect added.size == 1 and added[0] % 750 == 375
}

test "a rougher storm adds more flourishes" (seed: u8) {
  (weather, added) = each((Weather.shower, 1), (Weather.squall, 2), (Weather.tempest, 3))
  var rng = random.new(seed)
  phrase = [2, 4, 6].map(beat => beat * weather.beat())
  expect compose(weather, phrase, :flourish, edit rng).claps.size == 3 + added
}

test "the storm puts a fork of its own only where it's 150 ms clear of the others" {
  // A tempest's first places between the beats are at 540, 600 and 660 m.
  expect free_places(:tempest, [490], on_beat: false)[..2] == [540, 600]
  expect free_places(:tempest, [491], on_beat: false)[..2] == [600, 660]
}

test "a flam turns one clap into an accent, and leaves the rhythm alone" (seed: u8) {
  bolt = reply([1500, 1875, 3000], :flam, seed: seed)
  expect times(bolt) == [1500, 1875, 3000]
  expect bolt.claps.count(clap => clap.is_accent()) == 1
}

test "a thin phrase is filled out with beats" (seed: u8) {
  claps = times(reply([1875], :echo, seed: seed))
  expect claps.size == 3 and claps.has(1875) and claps.count(at => at % 750 == 0) == 2
}

test "a roll that fills the whole grid comes back as one clap on each place" {
  roll = List.filled_by(88, i => 1200 + i * 50)
  bolt = reply(roll, each(Twist.echo, Twist.flourish, Twist.flam, Twist.mirror))
  expect bolt.claps.size == 11
}

test "whatever is played, the bolt has three claps or more, and each can be met" (
  weather: Weather,
  strokes: List<u16>,
  twist: Twist,
  seed: u8,
) {
  phrase = strokes.map(at => Int(at) % weather.turn()).filter(at => weather.is_listening(at))
  var rng = random.new(seed)
  bolt = compose(weather, phrase, twist, edit rng)
  expect bolt.claps.size >= 3
  for clap in bolt.claps {
    expect weather.is_listening(clap.at - 140) and weather.is_listening(clap.at + 140)
  }
}
