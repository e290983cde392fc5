import ./helpers { played_round }

test "a tap is graded by how far off it is, early or late" {
  side = each(-1, 1)
  expect grade_of(45 * side) == :perfect and grade_of(46 * side) == :good
  expect grade_of(90 * side) == :good and grade_of(91 * side) == :loose
}

test "points are doubled in the rain, and tripled by the flash alone" {
  taps = [1500, 2200, 3060, 4400]
  expect points(played_round(3, taps)) == 180
  expect points(played_round(4, taps)) == 360
  expect points(played_round(8, taps)) == 540
}

test "hammering away scores nothing" {
  expect points(played_round(0, List.filled_by(35, i => 1200 + i * 125))) == 0
}

test "a tally adds up its rounds" {
  rounds = [
    played_round(0, [1520, 3000, 4500]),
    played_round(4, [2000, 3100]),
    played_round(8, [2000]),
  ]
  expect tally(rounds) == Tally { points: 320, percent: 17, claps: 9, met: 4, strays: 2 }
  expect tally([]).percent == 0
}

test "each verdict starts where the one below it ends" {
  (percent, words) = each(
    (15, "Finding the groove"),
    (45, "A fine conversation"),
    (70, "In the pocket"),
    (90, "The storm calls you kin"),
  )
  expect verdict(percent) == words and verdict(percent - 1) != words
}
