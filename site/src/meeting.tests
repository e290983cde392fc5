import ./bolt { Fork }

// The claps come at 1500, 1680 and 3000 ms, so one tap can be in reach of the first two.
fn played(taps: [Int]) -> Meeting {
  var meeting = Meeting(Bolt([Fork { meters: 500 }, Fork { meters: 560 }, Fork { meters: 1000 }]))
  for at in taps { meeting.tap(at) }
  meeting
}

// The clap that each tap met, with -1 for a stray.
fn matches(taps: [Int]) -> List<Int> { played(taps).taps.map(tap => Int(tap.clap else return -1)) }

test "a tap meets a clap up to 140 ms away, on either side" {
  expect matches([2859]) == [-1] and matches([2860]) == [2]
  expect matches([3140]) == [2] and matches([3141]) == [-1]
}

test "a tap in reach of two claps meets only the first" {
  expect matches([1600]) == [0]
  expect played([1600]).fate(1, 1600) == :coming
}

test "a second tap on the same clap is a stray" {
  expect matches([2990, 3010]) == [2, -1]
  expect played([2990, 3010]).stray_count() == 1
}

test "a clap that was passed over can't be met afterward" {
  expect matches([1680, 1500]) == [1, -1]
  expect played([1680]).fate(0, 1600) == :missed
}

test "someone who's always early or late by the same amount meets every clap" {
  lean = each(-140, -90, 0, 100, 140)
  expect matches([1500 + lean, 1680 + lean, 3000 + lean]) == [0, 1, 2]
}

test "a clap is missed only once it's out of reach" {
  expect played([]).fate(2, 3140) == :coming
  expect played([]).fate(2, 3141) == :missed
  expect played([2970]).fate(2, 9000) == :met(-30)
}
