import test_tabs { css, wait }
import ./helpers { Silent, drum, finish, heard, start_night }
import ./speaker { Speaker }

with test_tabs, Speaker = Silent {}

test "each clap is heard three seconds a kilometer after the flash" {
  _ = start_night()
  wait(6s)

  // The forks are at 500, 1000, 1500 and 1750 meters.
  expect heard(:thunder) == [1500, 3000, 4500, 5250]
  expect heard(:drip)[..6] == [-3000, -2250, -1500, -750, 0, 750]
}

test "every tap sounds the snare, and a perfect one rings a chime" {
  tab = start_night()
  drum(tab, [200, 1300, 1600])
  expect heard(:snare) == [200, 1500, 3100] and heard(:chime) == [1500]
}

test "the thunder plays back what the drummer played" {
  tab = start_night()
  drum(tab, [7875, 375, 2250])
  wait(7s)
  expect heard(:thunder)[4..] == [13_875, 14_250, 16_500]
}

test "listening back plays the same strokes and claps, whatever the listener presses" {
  set_time_limit(120s)
  tab = start_night()
  drum(tab, [1520, 6355, 375, 2250])
  finish(tab)
  totals = tab.texts(css("dd"))
  (strokes, claps) = (heard(:snare), heard(:thunder))

  skipped = Speaker.play.calls.size
  tab.click("Listen back")
  tab.set_frame_rate(20)
  drum(tab, [7000])
  wait(14s)
  expect strokes == [1520, 7875, 8250, 10_500] and heard(:snare, skipped: skipped) == strokes
  expect heard(:thunder, skipped: skipped) == claps[..7]

  tab.click("Pause")
  tab.click("Skip to the end")
  expect tab.texts(css("dd")) == totals
}
