import ./composer { Twist, compose }

test "every fork is drawn at its own distance, in front of the porch and on the screen" (
  distances: List<u16>,
  seed: u32,
  is_narrow: Bool,
) {
  bolt = Bolt(distances.map(meters => Fork { meters: 475 + meters % 1320 }))
  half_width = if is_narrow { 290.0 } else { full_half_width }
  var rng = random.new(seed)
  tips = draw(bolt, 750, half_width, edit rng).tips

  expect tips.map(tip => tip.fork) == bolt.forks()
  for tip in tips {
    // With a beat of 750 ms, a ring is 250 m, and is drawn as 100 units.
    expect tip.place.radius().is_near(F64(tip.fork.meters) * 0.4, 0.001)
    expect tip.place.y < 0.0 and tip.place.x.abs() <= half_width + 15.0
    expect bolt.claps[tip.clap].forks.has(tip.fork)
  }
}

// These are sixteenths in a tempest. The second and third forks are an accent, whose circle is 54.
test "an accent's circle doesn't take in a fork that comes an eighth later" {
  bolt = Bolt([480, 540, 543, 600, 660].map(meters => Fork { meters: u16(meters) }))
  tips = of(:tempest, 6, 1, bolt, full_half_width).tips
  expect tips.map(tip => tip.clap) == [0, 1, 1, 2, 3]
  expect (tips[4].place - tips[1].place).radius() > 54.0
}

// The gaps go round until the turn is over, so short ones make a roll that fills it.
fn roll(weather: Weather, gaps: [u8]) -> List<Int> {
  var phrase = List<Int>(), at = 2 * weather.beat() - 300
  while weather.is_listening(at) and not gaps.is_empty() {
    phrase.push(at)
    at += 10 + 2 * Int(gaps[phrase.size % gaps.size])
  }

  phrase
}

fn expect_own_circles(bolt: Bolt, tips: [Tip]) {
  for lead in tips.filter(tip => tip.is_lead and bolt.claps[tip.clap].is_accent()) {
    for tip in tips {
      expect ((tip.place - lead.place).radius() < 54.0) == (tip.clap == lead.clap)
    }
  }
}

test "whatever is played, each accent's circle holds all of its own forks and no others" (
  weather: Weather,
  twist: Twist,
  gaps: List<u8>,
  seed: u32,
  is_narrow: Bool,
) {
  var rng = random.new(seed)
  bolt = compose(weather, roll(weather, gaps), twist, edit rng)
  tips = of(weather, seed, 1, bolt, if is_narrow { 290.0 } else { full_half_width }).tips
  expect_own_circles(bolt, tips)
}

type SlowOrFull = Speed where it != :quarter_faster

test "a slowed bolt keeps its limbs, with each fork at its new distance and in just its own circle" (
  weather: Weather,
  speed: SlowOrFull,
  gaps: List<u8>,
  seed: u32,
  is_narrow: Bool,
) {
  var rng = random.new(seed)
  bolt = compose(weather, roll(weather, gaps), :flam, edit rng)
  half_width = if is_narrow { 290.0 } else { full_half_width }
  usual = of(weather, seed, 1, bolt, half_width)
  slow = of(weather, seed, 1, bolt, half_width, speed: speed)
  expect (slow.trunk, slow.twigs) == (usual.trunk, usual.twigs)
  expect slow.tips.map(tip => tip.fork) == bolt.at_speed(speed).forks()

  ring_meters = F64(weather.ring_meters) * [0.8, 1.0, 1.5, 2.0][Int(speed)]
  for i, tip in slow.tips {
    expect tip.place.radius().is_near(100.0 * F64(tip.fork.meters) / ring_meters, 0.001)
    if tip.is_lead { expect (tip.place - usual.tips[i].place).radius() < 0.2 }
  }

  expect_own_circles(bolt, slow.tips)
}

test "a faster bolt keeps its shape until a clap is merged, and each circle holds just its own" (
  weather: Weather,
  twist: Twist,
  gaps: List<u8>,
  seed: u32,
  is_narrow: Bool,
) {
  var rng = random.new(seed)
  bolt = compose(weather, roll(weather, gaps), twist, edit rng)
  heard = bolt.at_speed(:quarter_faster)
  half_width = if is_narrow { 290.0 } else { full_half_width }
  usual = of(weather, seed, 1, bolt, half_width)
  fast = of(weather, seed, 1, bolt, half_width, speed: :quarter_faster)
  expect fast.trunk == usual.trunk and fast.tips.map(tip => tip.fork) == heard.forks()

  var is_same_so_far = true
  for i, tip in fast.tips {
    expect tip.place.radius()
      .is_near(125.0 * F64(tip.fork.meters) / F64(weather.ring_meters), 0.001)
    expect tip.place.y < 0.0 and tip.place.x.abs() <= half_width + 15.0
    if heard.claps[tip.clap].forks.size != bolt.claps[tip.clap].forks.size {
      is_same_so_far = false
    }

    // Rounding down moves a fork by less than a meter, which is about half a unit.
    if is_same_so_far { expect (tip.place - usual.tips[i].place).radius() < 0.5 }
  }

  if is_same_so_far { expect fast.twigs == usual.twigs }
  expect_own_circles(heard, fast.tips)
}

// In seven of these, one side of the trunk has no room left for an accent.
test "the densest roll in a faster tempest still has its own circles on a narrow map" {
  seed = each(0..30)
  var rng = random.new(seed)
  bolt = compose(:tempest, roll(:tempest, [0]), :echo, edit rng)
  tips = of(:tempest, u32(seed), 1, bolt, 290.0, speed: :quarter_faster).tips
  expect_own_circles(bolt.at_speed(:quarter_faster), tips)
}
