import ./score

fn played(duet: Duet) -> Night {
  var night = Night(duet.weather, duet.seed)
  for at in duet.strokes { night.strike(at) }
  night.advance(night.end_time())
  night
}

test "a night comes back from its link with the same bolts and the same taps" (
  weather: Weather,
  seed: u32,
  gaps: List<u16>,
) {
  // Now and then a stroke is dated before the one ahead of it, as one from another device may be.
  var strokes = List<Int>(), at = 0
  for gap in gaps {
    at = min(at + Int(gap) % 4000 - 20, 170_000)
    strokes.push(at)
  }

  night = played(Duet { weather, seed, strokes })
  shared = parse(of(night).write()) else panic("the link can't be read")
  expect played(shared).rounds() == night.rounds()
}

test "a link has the weather, the seed and the gaps between the strokes, and may have a checksum" {
  link = each("b032ebd9_squall.7.1500.375", "squall.7.1500.375")
  expect parse(link) == Duet { weather: :squall, seed: 7, strokes: [1500, 1875] }
}

test "a damaged link is refused" {
  text = each(
    "",
    "shower",
    "fog.7",
    "shower.-1",
    "shower.7.",
    "shower.7.x",
    "shower.7.-5",
    "shower.7.200001",
    "shower.7.1.9223372036854775807",
  )
  expect parse(text) is none
  expect parse("shower.7" + ".1".repeat(5001)) is none
}

test "the demonstration is flawless" (weather: Weather, seed: u32) {
  expect score.tally(played(demonstration(weather, seed)).rounds()[..4]).percent == 100
}

test "the longest night fits in a link, even at forty strokes a second" {
  var night = Night(:squall, u32.max_value())
  for at in 0..night.end_time() by 25 { night.strike(at) }
  expect of(night).strokes.size == 23 * 205
  expect parse(of(night).write()) == of(night)
}

test "a link that's been cut, or has lost or changed a character, never plays another duet" (
  weather: Weather,
  seed: u32,
  place: u16,
) {
  sent = demonstration(weather, seed)
  link = sent.write()
  at = Int(place) % link.size
  (before, after) = (link.first_bytes(at), link.strip_prefix(link.first_bytes(at + 1)) else "")
  for arrived in [before, "{before}{after}", "{before}1{after}", "{before}.{after}", "{link}1"] {
    expect parse(arrived) == if arrived == link { some(sent) } else { none }
  }
}

test "a duet fits in a link just when that link would be read" {
  size = each(5000, 5001)
  duet = Duet { weather: :shower, seed: 7, strokes: List.filled(size, 0) }
  expect duet.fits_in_link() == (size == 5000)
  expect duet.fits_in_link() == (parse("shower.7" + ".0".repeat(size)) == duet)
}

// People hold links, so the storm has to go on making these choices from this seed.
test "the storm's own bolts in a link never change" {
  rounds = played(parse("tempest.7") else panic("the link can't be read")).rounds()
  (number, distances) = each<(Int, List<Int>)>(
    (2, [480, 780, 1200, 1260, 1440, 1620]),
    (4, [900, 1200, 1380, 1440, 1620, 1640, 1680]),
    (12, [720, 780, 900, 960, 1200, 1260]),
  )
  expect rounds[number - 1].bolt().forks().map(fork => Int(fork.meters)) == distances
}
