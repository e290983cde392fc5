import random
import ./bolt { Fork }
import ./composer { Twist, compose }
import ./meeting { Meeting }

test "faster rings are nearer and slower ones further off, and the margins only grow" {
  (speed, meters, first, last) = each(
    (Speed.quarter_faster, 200, 900, 4500),
    (Speed.full, 250, 1200, 5550),
    (Speed.two_thirds, 375, 1800, 8325),
    (Speed.half, 500, 2400, 11_100),
  )
  tempo = Tempo { weather: :shower, speed }
  expect (tempo.ring_meters(), tempo.beat(), tempo.turn()) == (meters, 3 * meters, 24 * meters)
  expect [first - 1, first, last, last + 1].map(at => tempo.is_listening(at))
    == [false, true, true, false]
}

test "a clap's nearest fork moves out, rounded down, and an accent's others keep their gaps" {
  bolt = Bolt([501, 550, 551, 1000].map(meters => Fork { meters: u16(meters) }))
  (speed, distances) = each(
    (Speed.full, [501, 550, 551, 1000]),
    (Speed.two_thirds, [751, 800, 826, 1500]),
    (Speed.half, [1002, 1051, 1102, 2000]),
  )
  slow = bolt.at_speed(speed)
  expect slow.forks().map(fork => Int(fork.meters)) == distances
  expect slow.claps.map(clap => clap.forks.size) == [2, 1, 1]
}

// The distances of each clap's forks, a quarter faster.
fn faster_claps(distances: [u16]) -> List<List<Int>> {
  bolt = Bolt(distances.map(meters => Fork { meters })).at_speed(:quarter_faster)
  bolt.claps.map(clap => clap.forks.map(fork => Int(fork.meters)))
}

test "a quarter faster, every fork is four fifths as far, rounded down, an accent's others too" {
  expect faster_claps([488, 515, 1000, 1501]) == [[390, 412], [800], [1200]]
  expect faster_claps([]).is_empty()
}

test "forks that come under 150 ms apart are merged afresh, working outward from the porch" {
  expect faster_claps([500, 562]) == [[400, 449]]
  expect faster_claps([500, 563]) == [[400], [450]]
  expect faster_claps([480, 540, 600, 660, 720]) == [[384, 432], [480, 528], [576]]
  expect faster_claps([500, 549, 550, 599]) == [[400, 439, 440], [479]]
}

test "whatever was played, only a faster bolt may have fewer claps, and each clap can be met" (
  tempo: Tempo,
  twist: Twist,
  strokes: List<u16>,
  seed: u32,
) {
  weather = tempo.weather
  phrase = strokes.map(at => Int(at) % weather.turn()).filter(at => weather.is_listening(at))
  var rng = random.new(seed)
  bolt = compose(weather, phrase, twist, edit rng)
  heard = bolt.at_speed(tempo.speed)
  expect Bolt(heard.forks()) == heard
  if tempo.speed == :quarter_faster {
    expect heard.claps.size <= bolt.claps.size
    expect heard.forks().map(fork => (Int(fork.meters), fork.author))
      == bolt.forks().map(fork => (Int(fork.meters) * 4 / 5, fork.author))
  } else {
    expect heard.claps.size == bolt.claps.size
  }

  var meeting = Meeting(heard)
  for i, clap in heard.claps {
    expect tempo.is_listening(clap.at - 140) and tempo.is_listening(clap.at + 140)
    expect meeting.tap(clap.at).clap == i
  }
}
