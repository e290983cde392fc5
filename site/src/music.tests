import ./speed { Speed }
import ./weather { Weather }

fn times(cues: [Cue], voice: Voice) -> List<Int> {
  cues.filter(cue => cue.note.voice == voice).map(cue => cue.at)
}

test "each clap sounds once, however the time is divided" (gaps: List<u8>) {
  night = Night(:shower, 1)
  var cues = List<Cue>(), from = 0
  for gap in gaps[..min(gaps.size, 20)] {
    cues.append(cues_between(night, from, from + gap))
    from += gap
  }

  cues.append(cues_between(night, from, 6000))
  expect times(cues, :thunder) == [1500, 3000, 4500, 5250]
  expect times(cues, :drip) == [0, 750, 1500, 2250, 3000, 3750, 4500, 5250]
}

test "a clap on the boundary between two stretches is in the later one" {
  night = Night(:shower, 1)
  expect times(cues_between(night, 0, 1500), :thunder).is_empty()
  expect times(cues_between(night, 1500, 1501), :thunder) == [1500]
}

test "an accent is a single clap, and louder than any other" {
  var night = Night(:shower, 1)
  for at in [7500, 9000, 11_250, 11_300] { night.strike(at) }
  night.advance(12_000)
  claps = cues_between(night, 12_000, 18_000).filter(cue => cue.note.voice == :thunder)
  expect claps.map(cue => cue.at) == [13_500, 15_000, 17_250]
  expect claps[2].note.gain > claps[0].note.gain > claps[1].note.gain
}

test "the count-in to a restarted answer has drips and no thunder" {
  var night = Night(:shower, 1)
  night.advance(8000)
  night.restart_turn()
  cues = cues_between(night, 3000, 6000)
  expect times(cues, :drip) == [3000, 3750, 4500, 5250] and times(cues, :thunder).is_empty()
}

test "the band stops when the night does" {
  var night = Night(:shower, 1)
  night.advance(139_000)
  expect times(cues_between(night, 139_000, 142_000), :drip) == [139_500]
}

// Cues a practice as the page does, with a frame after each of these gaps in turn.
fn cue_practice(edit practice: Practice, gaps: [Int], until: Int) -> List<Cue> {
  var cues = List<Cue>(), clock = practice.current.start() - 500, from = clock, frame = 0
  while clock < until and not practice.is_over {
    cues.append(practice_cues_between(practice, from, clock + 450))
    from = clock + 450
    clock += gaps[frame % gaps.size]
    frame += 1
    practice.advance(clock)
  }

  cues
}

test "each beat and tick sounds once as a practice slows down, however the time is divided" (
  gaps: List<u8>,
) {
  var practice = Practice(Night(:tempest, 1), [0], :full)
  practice.strike(2000)
  practice.advance(5760)

  // The second failure's flash is at 8640. Then a beat is 1080 ms, from 14,400.
  practice.strike(8640 + 2000)
  cues = cue_practice(edit practice, gaps.map(gap => gap + 20) + [50], 27_500)
    .filter(cue => cue.at < 27_360)
  expect times(cues, :drip)
    == List.filled_by(12, i => 5760 + 720 * i) + List.filled_by(12, i => 14_400 + 1080 * i)
  expect times(cues, :tick)
    == List.filled_by(48, i => 14_400 + 270 * i).filter(at => at % 1080 != 360)
  expect times(cues, :thunder)[6..].map(at => at - 18_720) == [2160, 3780, 4320, 5940, 6210, 7560]
}

// This has the shortest beat, so it leaves the least time between a try's last stroke and its end.
test "each beat sounds once as a faster tempest drops to full speed, however the time is divided" (
  gaps: List<u8>,
) {
  var practice = Practice(Night(:tempest, 1), [0], :quarter_faster)
  practice.strike(2000)
  practice.advance(4608)

  // The second failure's flash is at 6912. Then a beat is 720 ms, from 11,520.
  practice.strike(6912 + 2000)
  cues = cue_practice(edit practice, gaps.map(gap => gap + 20) + [50], 20_300)
    .filter(cue => cue.at < 20_160)
  expect times(cues, :drip)
    == List.filled_by(12, i => 4608 + 576 * i) + List.filled_by(12, i => 11_520 + 720 * i)
  expect times(cues, :thunder)[..5].map(at => at - 6912) == [1152, 2016, 2304, 3168, 4032]
  expect times(cues, :thunder).size == 5 + 6 and times(cues, :tick).is_empty()
}

test "ticks divide a slow beat as its storm does, and the other speeds have none" {
  cases: List<(Weather, Speed, List<Int>)> = [
    (:shower, :quarter_faster, []),
    (:tempest, :quarter_faster, []),
    (:shower, :full, []),
    (:shower, :two_thirds, [562]),
    (:shower, :half, [750]),
    (:squall, :two_thirds, [450, 900]),
    (:squall, :half, [600, 1200]),
    (:tempest, :half, [360, 720, 1080]),
  ]
  (weather, speed, ticks) = each(cases)
  practice = Practice(Night(weather, 1), [0], speed)
  expect times(practice_cues_between(practice, 0, practice.current.tempo.beat()), :tick) == ticks
}

test "after the last bolt is learned, one drip closes its turn and nothing is counted in" {
  var practice = Practice(Night(:tempest, 1), [0], :half)
  for at in [2880, 5040, 5760, 7920, 8280, 10_080] { practice.strike(at) }
  cues = practice_cues_between(practice, 11_500, 11_950)
  expect cues.map(cue => (cue.at, cue.note.voice)) == [(11_520, :drip)]
}
