// The detail at the start of a round in a shower, after these strokes in the round before.
fn detail_at(index: Int, strokes: [Int]) -> Text {
  var night = Night(:shower, 3)
  for at in strokes { night.strike((index - 1) * 12_000 + at) }
  night.advance(index * 12_000)
  caption(night).detail
}

test "a bolt's caption says where it came from and what was done to it" {
  answer = [7500, 8250, 9000]
  expect detail_at(1, answer) == "Your answer, echoed."
  expect detail_at(2, answer) == "Your answer, echoed, plus 1 fork of the storm’s."
  expect detail_at(7, answer) == "Your answer, backward."
  expect detail_at(1, [1500]) == "Your last taps, echoed, plus 2 forks of the storm’s."
  expect detail_at(7, []) == "You were quiet, so the storm made one up."
}

test "the turn before a new sight warns of it" {
  var night = Night(:shower, 3)
  night.advance(30_000)
  expect caption(night).detail == "Play any rhythm from beat 2 to beat 7. It becomes the next bolt."
  night.advance(42_000)
  expect caption(night).detail == "Play a phrase. Next up: into the rain."
  night.advance(90_000)
  expect caption(night).detail == "Play a phrase. Next up: by the flash alone."
}
