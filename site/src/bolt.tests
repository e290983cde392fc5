// When each clap comes, and how many forks it has.
fn claps_of(distances: [u16]) -> List<(Int, Int)> {
  Bolt(distances.map(meters => Fork { meters })).claps.map(clap => (clap.at, Int(clap.forks.size)))
}

test "a fork a kilometer away is heard after three seconds" {
  expect claps_of([1000]) == [(3000, 1)]
}

test "nearer forks are heard first, whatever order they're given in" {
  expect claps_of([1500, 500, 750]) == [(1500, 1), (2250, 1), (4500, 1)]
}

test "forks under 150 ms apart are one accent, and 150 ms apart are two claps" {
  expect claps_of([500, 549]) == [(1500, 2)]
  expect claps_of([500, 550]) == [(1500, 1), (1650, 1)]
  expect claps_of([500, 500, 500]) == [(1500, 3)]
}

test "a long run of close forks isn't swallowed by one accent" {
  expect claps_of([500, 530, 560, 590, 620]) == [(1500, 2), (1680, 2), (1860, 1)]
}

test "a bolt with no forks has no claps" { expect claps_of([]).is_empty() }
