import ./bolt { Bolt, Fork }
import ./meeting { Meeting }
import ./round { RoundIndex }

// The claps come at 1500, 3000 and 4500 ms, and the last is an accent.
fn played(index: RoundIndex, taps: [Int]) -> Round {
  distances: List<u16> = [500, 1000, 1500, 1510]
  var meeting = Meeting(Bolt(distances.map(meters => Fork { meters })))
  for at in taps { meeting.tap(at) }
  Round { index, source: :silence, meeting }
}

test "a tap is graded by how far off it is, early or late" {
  side = each(-1, 1)
  expect grade_of(45 * side) == :perfect and grade_of(46 * side) == :good
  expect grade_of(90 * side) == :good and grade_of(91 * side) == :loose
}

test "points are doubled in the rain, and tripled by the flash alone" {
  taps = [1500, 2200, 3060, 4400]
  expect points(played(3, taps)) == 180
  expect points(played(4, taps)) == 360
  expect points(played(8, taps)) == 540
}

test "hammering away scores nothing" {
  expect points(played(0, List.filled_by(35, i => 1200 + i * 125))) == 0
}

test "a tally adds up its rounds" {
  rounds = [played(0, [1520, 3000, 4500]), played(4, [2000, 3100]), played(8, [2000])]
  expect tally(rounds) == Tally { points: 320, percent: 17, claps: 9, met: 4, strays: 2, lean: 6 }
}

test "the lean is the average of the clean bolts' taps, and of no others" {
  rounds = [
    played(0, [1510, 3020, 4530]),
    played(1, [1630, 3130]),
    played(2, [1630, 2200, 3130, 4630]),
    played(3, [1560, 3060, 4560]),
  ]
  expect tally(rounds).lean == 40 and uncorrected_lean(rounds, [0, 200, 200, -20]) == 30
  expect tally(rounds[1..3]).lean is none
}

test "someone who met no clap has no lean" {
  expect tally([played(0, [2000])]).lean is none
  expect tally([]).percent == 0
}

test "each verdict starts where the one below it ends" {
  (percent, words) = each(
    (15, "Finding the groove"),
    (45, "A fine conversation"),
    (70, "In the pocket"),
    (90, "The storm calls you kin"),
  )
  expect verdict(percent) == words and verdict(percent - 1) != words
}
