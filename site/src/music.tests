fn times(cues: [Cue], voice: Voice) -> List<Int> {
  cues.filter(cue => cue.note.voice == voice).map(cue => cue.at)
}

test "each clap sounds once, however the time is divided" (gaps: List<u8>) {
  night = Night(:shower, 1)
  var cues = List<Cue>(), from = 0
  for gap in gaps[..min(gaps.size, 20)] {
    cues.append(cues_between(night, from, from + gap))
    from += gap
  }

  cues.append(cues_between(night, from, 6000))
  expect times(cues, :thunder) == [1500, 3000, 4500, 5250]
  expect times(cues, :drip) == [0, 750, 1500, 2250, 3000, 3750, 4500, 5250]
}

test "a clap on the boundary between two stretches is in the later one" {
  night = Night(:shower, 1)
  expect times(cues_between(night, 0, 1500), :thunder).is_empty()
  expect times(cues_between(night, 1500, 1501), :thunder) == [1500]
}

test "an accent is a single clap, and louder than any other" {
  var night = Night(:shower, 1)
  for at in [7500, 9000, 11_250, 11_300] { night.strike(at) }
  night.advance(12_000)
  claps = cues_between(night, 12_000, 18_000).filter(cue => cue.note.voice == :thunder)
  expect claps.map(cue => cue.at) == [13_500, 15_000, 17_250]
  expect claps[2].note.gain > claps[0].note.gain > claps[1].note.gain
}

test "the count-in to a restarted answer has drips and no thunder" {
  var night = Night(:shower, 1)
  night.advance(8000)
  night.restart_turn()
  cues = cues_between(night, 3000, 6000)
  expect times(cues, :drip) == [3000, 3750, 4500, 5250] and times(cues, :thunder).is_empty()
}

test "the band stops when the night does" {
  var night = Night(:shower, 1)
  night.advance(139_000)
  expect times(cues_between(night, 139_000, 142_000), :drip) == [139_500]
}
