import random
import ./bolt { Fork }
import ./composer { Twist, compose }
import ./meeting { Meeting }

test "slower rings are further off, and the margins grow with them" {
  (speed, meters, first, last) = each(
    (Speed.full, 250, 1200, 5550),
    (Speed.two_thirds, 375, 1800, 8325),
    (Speed.half, 500, 2400, 11_100),
  )
  tempo = Tempo { weather: :shower, speed }
  expect (tempo.ring_meters(), tempo.beat(), tempo.turn()) == (meters, 3 * meters, 24 * meters)
  expect [first - 1, first, last, last + 1].map(at => tempo.is_listening(at))
    == [false, true, true, false]
}

test "a clap's nearest fork moves out, rounded down, and an accent's others keep their gaps" {
  bolt = Bolt([501, 550, 551, 1000].map(meters => Fork { meters: u16(meters) }))
  (speed, distances) = each(
    (Speed.full, [501, 550, 551, 1000]),
    (Speed.two_thirds, [751, 800, 826, 1500]),
    (Speed.half, [1002, 1051, 1102, 2000]),
  )
  slow = bolt.slowed(speed)
  expect slow.forks().map(fork => Int(fork.meters)) == distances
  expect slow.claps.map(clap => clap.forks.size) == [2, 1, 1]
}

test "whatever was played, its slowed bolt merges the same way, and each clap can be met" (
  tempo: Tempo,
  twist: Twist,
  strokes: List<u16>,
  seed: u32,
) {
  weather = tempo.weather
  phrase = strokes.map(at => Int(at) % weather.turn()).filter(at => weather.is_listening(at))
  var rng = random.new(seed)
  bolt = compose(weather, phrase, twist, edit rng)
  slow = bolt.slowed(tempo.speed)
  expect Bolt(slow.forks()) == slow and slow.claps.size == bolt.claps.size

  var meeting = Meeting(slow)
  for i, clap in slow.claps {
    expect tempo.is_listening(clap.at - 140) and tempo.is_listening(clap.at + 140)
    expect meeting.tap(clap.at).clap == i
  }
}
