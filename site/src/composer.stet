// How the storm turns the drummer's phrase into its next bolt.
import random { Rng }
import ./bolt { Bolt, Fork, forks_of, ms_per_meter, playable_gap }
import ./meeting { reach }
import ./weather { Weather, first_ring, last_ring, margin }

// What the storm does with a phrase. A flam doubles one stroke, which makes it an accent.
pub type Twist = echo | flourish | flam | mirror

const fewest_claps = 3
const flam_meters = 20

// A fork may lie this many meters outside the rings. A stroke counts up to 300 ms outside them,
// which is 100 m, and the pull to the grid leaves a quarter of that. Only claims use it.
const overhang_meters = 25

// Whether the storm is listening for the whole time that a clap which comes then can be met.
spec fn is_fair(weather: Weather, at: Int) -> Bool {
  weather.is_listening(at - reach) and weather.is_listening(at + reach)
}

// This covers an accent's other forks too, since one may lead a clap when the bolt is sped up.
pub spec fn can_be_met(weather: Weather, bolt: Bolt) -> Bool {
  (every clap in bolt.claps { is_fair(weather, clap.at) })
    and every fork in forks_of(bolt) { is_fair(weather, fork.delay()) }
}

// Whether a distance is no more than `slack` meters outside the rings that a phrase lies between.
spec fn is_in_rings(weather: Weather, meters: Int, slack: Int) -> Bool {
  first_ring * weather.ring_meters - slack <= meters <= last_ring * weather.ring_meters + slack
}

// The first bolt of a night is an easy phrase that shows off its weather's feel.
pub fn opening(weather: Weather) -> Bolt {
  claim can_be_met(weather, result)

  steps: List<Int> = match weather {
    :shower => [4, 8, 12, 14]
    :squall => [6, 11, 12, 18, 21]
    :tempest => [8, 14, 16, 22, 23, 28]
  }

  Bolt(steps.map(step => Fork { meters: u16(step * weather.step_meters()) }))
}

// Whether a stroke that was played at `from` and comes back at `to` has gone three quarters of the
// way to the nearest place on the grid. Distances are whole meters, so it may be up to 3 ms short
// of that or past it, and two places that are within 1 ms of a tie both count as nearest.
spec fn is_pulled(weather: Weather, from: Int, to: Int) -> Bool {
  step = weather.beat() / weather.steps
  (first, last) = (2 * weather.steps, 7 * weather.steps)
  any place in first..=last {
    (4 * (to - place * step) - (from - place * step)).abs() < 4 * 3
      and every other in first..=last {
        (from - place * step).abs() <= (from - other * step).abs() + 1
      }
  }
}

// The distance whose clap comes when this stroke did. The stroke is pulled three quarters of the
// way to the grid, which keeps some of the drummer's feel, but stops slips from piling up.
fn tidy(weather: Weather, at: Int) -> Int {
  require weather.is_listening(at)
  claim is_pulled(weather, at, result * 3)
  spec step = weather.step_meters() * ms_per_meter
  spec moved = (result * ms_per_meter - at).abs()
  claim if first_ring * weather.beat() <= at <= last_ring * weather.beat() {
    2 * moved < step and (at % step != 0 or moved == 0)
  }

  claim moved <= margin
  claim is_in_rings(weather, result, overhang_meters)

  played = at / ms_per_meter
  nearest = (played + weather.step_meters() / 2) / weather.step_meters() * weather.step_meters()
  on_grid = nearest.clamp(first_ring * weather.ring_meters, last_ring * weather.ring_meters)
  on_grid + (played - on_grid) / 4
}

// However the strokes are pulled, two of them never come back in the wrong order.
pub proof fn strokes_keep_their_order(weather: Weather, earlier: Int, later: Int) {
  require weather.is_listening(earlier) and weather.is_listening(later) and earlier <= later
  claim tidy(weather, earlier) <= tidy(weather, later)
}

// The fork that repeats one stroke. A mirror swaps near for far, so the phrase comes backward.
fn echo_of(weather: Weather, at: Int, twist: Twist) -> Fork {
  require weather.is_listening(at)
  claim result.author == :drummer and is_fair(weather, result.delay())
  claim is_in_rings(weather, result.meters, overhang_meters)
  claim if twist == :mirror {
    result.delay() + tidy(weather, at) * ms_per_meter == (first_ring + last_ring) * weather.beat()
  } else {
    result.meters == tidy(weather, at)
  }

  meters = tidy(weather, at)
  mirrored = (first_ring + last_ring) * weather.ring_meters - meters
  Fork { meters: u16(if twist == :mirror { mirrored } else { meters }), author: :drummer }
}

spec fn echoes_of(weather: Weather, phrase: [Int], twist: Twist) -> [Fork] {
  phrase.map(at => echo_of(weather, at, twist))
}

// Whether the drummer's forks in this bolt are exactly one for each stroke of the phrase.
pub spec fn is_reply(weather: Weather, phrase: [Int], twist: Twist, bolt: Bolt) -> Bool {
  is_permutation(
    forks_of(bolt).filter(fork => fork.author == :drummer),
    echoes_of(weather, phrase, twist),
  )
}

// `phrase` has the time of each stroke since the start of its turn. If it's empty, the storm makes
// up a phrase of its own.
pub fn compose(weather: Weather, phrase: [Int], twist: Twist, edit rng: Rng) -> Bolt {
  proved require every at in phrase { weather.is_listening(at) }
  claim is_reply(weather, phrase, twist, result)
  claim can_be_met(weather, result)

  echoes = phrase.map(at => echo_of(weather, at, twist))
  bolt = join(echoes, improvise(weather, echoes, twist, edit rng))
  prove echoes == echoes_of(weather, phrase, twist)
  bolt
}

// A bolt of the drummer's forks, and one of the storm's at each of these distances.
fn join(echoes: [Fork], distances: [u16]) -> Bolt {
  require every fork in echoes { fork.author == :drummer }
  claim is_permutation(forks_of(result).filter(fork => fork.author == :drummer), echoes)
  claim every clap in result.claps {
    (any fork in echoes { clap.at == fork.delay() })
      or (any meters in distances { clap.at == meters * ms_per_meter })
  }

  prove echoes.filter(fork => fork.author == :drummer) == echoes
  Bolt(echoes + distances.map(meters => Fork { meters }))
}

// The distances of the storm's own forks, which fill out a thin phrase and then add the twist.
fn improvise(weather: Weather, echoes: [Fork], twist: Twist, edit rng: Rng) -> List<u16> {
  proved require every fork in echoes { is_in_rings(weather, fork.meters, overhang_meters) }
  claim every meters in result { is_in_rings(weather, meters, overhang_meters + flam_meters) }

  var distances = echoes.map(fork => fork.meters)
  wanted_beats = max(0, fewest_claps - Bolt(echoes).claps.size)
  distances.append(rng.sample(free_places(weather, distances, on_beat: true), wanted_beats))

  if twist == :flourish or echoes.is_empty() {
    distances.append(flourishes(weather, distances, edit rng))
  }

  if twist == :flam and rng.choice(distances) is some(doubled) {
    distances.push(doubled + flam_meters)
  }

  distances[echoes.size..]
}

// A flourish falls between the beats, or on one if there's no room between them.
fn flourishes(weather: Weather, taken: [u16], edit rng: Rng) -> List<u16> {
  claim every meters in result { is_in_rings(weather, meters, 0) }

  between = free_places(weather, taken, on_beat: false)
  places = if between.is_empty() { free_places(weather, taken, on_beat: true) } else { between }
  rng.sample(places, Size(weather.flourishes))
}

// The places on the grid where a new fork would have a clap to itself.
fn free_places(weather: Weather, taken: [u16], on_beat: Bool = true) -> List<u16> {
  claim every meters in result { is_in_rings(weather, meters, 0) }

  var places = List<u16>()
  for step in (first_ring * weather.steps)..=(last_ring * weather.steps) {
    meters = step * weather.step_meters()
    is_free = taken.all(other => (Int(other) - meters).abs() * ms_per_meter >= playable_gap)
    if is_free and on_beat == (step % weather.steps == 0) { places.push(u16(meters)) }
  }

  places
}
