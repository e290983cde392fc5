import test_tabs { css, wait }
import ./helpers {
  Silent, drum, finish, fork_rings, heard, pause_and, places, start_night, stat, storms, tempest,
}
import ./speaker { Speaker }

with test_tabs, Speaker = Silent {}

// The first bolt's claps come at 1500, 3000, 4500 and 5250 ms.
test "each tap is judged against the clap that it meets" {
  tab = start_night()
  drum(tab, [1510])
  expect tab.texts(css(".verdict")) == ["Perfect"]
  drum(tab, [60])
  expect tab.texts(css(".verdict")) == ["Stray"]
  drum(tab, [1360])
  expect tab.texts(css(".verdict")) == ["Good · early"] and tab.count(css(".verdict.good")) == 1
  drum(tab, [1690])
  expect tab.texts(css(".verdict")) == ["Loose · late"]
  wait(1s)
  expect tab.count(css(".verdict")) == 0
  expect tab.count(css(".fork.met")) == 3 and tab.count(css(".fork.missed")) == 1
}

test "every tap sounds the snare, and a perfect one rings a chime" {
  tab = start_night()
  drum(tab, [200, 1300, 1600])
  expect heard(:snare) == [200, 1500, 3100] and heard(:chime) == [1500]
}

// The drummer knows only what's on the map, and answers each bolt with another rhythm.
test "striking a beat after the flash for each ring meets every clap of a night, as it's heard" {
  set_time_limit(120s)
  storm = each(storms)
  tab = start_night(storm: storm, frame_rate: 4)
  var now = 0, struck = List<Int>()
  for index in 0..12 {
    flash = index * 16 * storm.beat
    wait(Duration.from_ms(flash + 300 - now))
    now = flash + 300

    var due = List<Int>()
    for ring in fork_rings(tab) {
      at = flash + (ring * F64(storm.beat)).round().to_int_clamped()
      if due.last() is some(previous) and at - previous < 150 { continue }
      due.push(at)
    }

    struck.extend(due)
    if index < 11 {
      due.extend([10, 11 + index % 3, 14 + index % 2].map(beat => flash + beat * storm.beat))
    }

    for at in due {
      drum(tab, [at - now])
      now = at
    }
  }

  finish(tab)
  claps = heard(:thunder)
  expect claps.size == struck.size and heard(:chime) == struck
  for i, at in claps { expect (at - struck[i]).abs() <= 5 }
  expect tab.texts(css("h1")) == ["The storm calls you kin"]
  expect stat(tab, "In step") == "100%" and stat(tab, "Strays") == "0"
  expect stat(tab, "Claps met") == "{claps.size} of {claps.size}"
  expect not tab.is_visible("Practice missed bolts") and tab.count("Practice this bolt") == 12
}

test "the thunder plays back what the drummer played" {
  tab = start_night()
  drum(tab, [7875, 375, 2250])
  wait(7s)
  expect heard(:thunder)[4..] == [13_875, 14_250, 16_500]
}

test "listening back plays the same strokes and claps, whatever the listener presses" {
  set_time_limit(120s)
  tab = start_night()
  drum(tab, [1520, 6355, 375, 2250])
  finish(tab)
  totals = tab.texts(css("dd"))
  (strokes, claps) = (heard(:snare), heard(:thunder))

  skipped = Speaker.play.calls.size
  tab.click("Listen back")
  tab.set_frame_rate(20)
  drum(tab, [7000])
  wait(14s)
  expect strokes == [1520, 7875, 8250, 10_500] and heard(:snare, skipped: skipped) == strokes
  expect heard(:thunder, skipped: skipped) == claps[..7]

  pause_and(tab, "Skip to the end")
  expect tab.texts(css("dd")) == totals
}

test "every tap sounds the snare, even a stray" {
  tab = start_night()
  drum(tab, [2200])
  expect tab.texts(css(".verdict")) == ["Stray"] and heard(:snare) == [2200]
}

test "a page that stalls drops the notes that it slept through, and keeps time" {
  tab = start_night(frame_rate: 1)
  wait(4500ms)

  // The frames come at 500, 1500, 2500 ms and so on. Each looks 450 ahead, so none reaches 3000.
  expect heard(:thunder) == [1500, 4500]
}

test "two nights in the same storm aren't the same" {
  tab = start_night()
  first = tab.attribute(css(".trunk"), "d")
  pause_and(tab, "Go inside")
  tab.click("Play")
  wait(3500ms)
  expect first is not none and tab.attribute(css(".trunk"), "d") != first
}

// A tempest's first bolt has claps at 3960 and 4140 ms, which are 68.75% and 71.88% along the
// staff.
test "after a skipped clap, an early tap counts as a late one for it while that's in reach" {
  (at, place, points) = each((4100, 68.75, "40"), (4101, 71.88, "100"))
  tab = start_night(storm: tempest, frame_rate: 4)
  drum(tab, [at])
  expect places(tab, ".clap:not(.missed, .coming)") == [place]
    and tab.texts(css(".total")) == [points]
}
