import test_tabs { wait }
import ./helpers { Silent, drum, start_night }
import ./synth { Voice }

with test_tabs, Speaker = Silent {}

// When each note of this voice was to be heard, in milliseconds since the first flash. The bass
// plays its first note with that flash.
fn heard(voice: Voice) -> List<Int> {
  notes = Speaker.play.calls.map(call => (call.args.note.voice, call.args.time))
  (_, flash) = notes.first_where(note => note.0 == :bass) else panic("there was no flash")
  notes.filter(note => note.0 == voice).map(note => (note.1 - flash).round().to_int_clamped())
}

test "each clap is heard three seconds a kilometer after the flash" {
  _ = start_night()
  wait(6s)

  // The forks are at 500, 1000, 1500 and 1750 meters.
  expect heard(:thunder) == [1500, 3000, 4500, 5250]
  expect heard(:drip)[..6] == [-3000, -2250, -1500, -750, 0, 750]
}

test "every tap sounds the snare, and a perfect one rings a chime" {
  tab = start_night()
  drum(tab, [200, 1300, 1600])
  expect heard(:snare) == [200, 1500, 3100] and heard(:chime) == [1500]
}

test "the thunder plays back what the drummer played" {
  tab = start_night()
  drum(tab, [7875, 375, 2250])
  wait(7s)
  expect heard(:thunder)[4..] == [13_875, 14_250, 16_500]
}
