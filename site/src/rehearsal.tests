import test_tabs { BrowserTab, css, open_blank_tab, open_tab, role, wait }
import ./helpers {
  Silent, WayToPause, clean_opening, drum, fork_rings, front_rings, full_speed, half_speed, heading,
  heard, pause_and, pause_by, places, practice_storm, prompt, quarter_faster, report, squall,
  start_practice, storms, tempest, two_thirds,
}
import ./speaker { Speaker }

with test_tabs, Speaker = Silent {}

test "a clean try makes a bolt learned, and the next is counted in at once, with no answer" {
  tab = practice_storm()
  expect heading(tab) == ["Bolt 1", "Sound in sight", "Full speed"]
  expect tab.is_focused("Strike the snare") and tab.count(css(".total")) == 0
  drum(tab, clean_opening)
  expect heard(:snare) == [1500, 3000, 4500, 5250] and heard(:chime) == heard(:snare)
  wait(750ms)
  for count in ["4", "3", "2", "1"] {
    expect prompt(tab) == "4 of 4 met · 0 strays Learned! Next is bolt 2, at full speed."
    expect tab.texts(css(".count-in")) == [count] and heading(tab)[0] == "Bolt 2"
    wait(749ms)
    expect tab.count(css(".fork, .front, .sweep")) == 0
    wait(1ms)
  }

  expect tab.count(css(".fork")) >= 3 and tab.count(css(".tap, .count-in")) == 0
  expect heard(:thunder) == [1500, 3000, 4500, 5250] and heard(:tick).is_empty()
  for _ in 2..=6 { pause_and(tab, "Skip this bolt") }
  expect report(tab) == ["Bolt 1 1 Learned"] + [2, 3, 4, 5, 6].map(n => "Bolt {n} 0 Skipped")
  tab.press("space")
  expect tab.texts(css("h1")) == ["1 of 6 bolts learned"]
  tab.click("Back")
  expect tab.is_focused("Play") and tab.count(css(".best")) == 0
}

test "two failures slow a bolt, whatever listening is between, and it's learned back at full speed" {
  tab = practice_storm()
  drum(tab, [1500, 1500, 1500])
  wait(1500ms)
  expect prompt(tab) == "3 of 4 met · 0 strays Not yet. Next is the same bolt, at full speed."
  expect places(tab, ".tap") == [25.0, 50.0, 75.0] and places(tab, ".clap.missed") == [87.5]
  wait(9s)
  expect prompt(tab) == "0 of 4 met · 0 strays You listened. Next is the same bolt, at full speed."

  drum(tab, [3000 + 1500, 700, 800, 1500, 750])
  wait(750ms)
  expect prompt(tab) == "4 of 4 met · 1 stray Not yet. Next is the same bolt, at two thirds."
  expect places(tab, ".tap.stray") == [36.67] and places(tab, ".clap") == [25.0, 50.0, 75.0, 87.5]
  wait(4499ms)
  expect tab.count(css(".fork")) == 0
  wait(1ms)
  expect fork_rings(tab) == [2.0, 4.0, 6.0, 7.0] and heading(tab)[2] == "Two thirds"
  expect tab.texts(css(".ring .distance"))
    == ["750 m", "1,125 m", "1,500 m", "1,875 m", "2,250 m", "2,625 m"]

  drum(tab, [2250, 2250, 2250, 1125])
  wait(1125ms)
  expect prompt(tab) == "4 of 4 met · 0 strays Clean. Next is the same bolt, at full speed."
  expect heard(:thunder)[12..].map(at => at - 28_500) == [2250, 4500, 6750, 7875]
  wait(3s)
  drum(tab, clean_opening)
  wait(750ms)
  expect prompt(tab) == "4 of 4 met · 0 strays Learned! Next is bolt 2, at full speed."
  pause_and(tab, "Finish")
  expect report(tab) == ["Bolt 1 4 Learned"] + [2, 3, 4, 5, 6].map(n => "Bolt {n} 0 Unfinished")
}

test "at half speed the margin is 600 ms, and a tap is corrected and matched as in a night" {
  tab = practice_storm(storm: tempest, pace: half_speed, correction: 60)
  for (at, figures) in [
    (2339, "0 of 6 met · 0 strays You listened."),
    (2340, "0 of 6 met · 1 stray Not yet."),
    (3080, "1 of 6 met · 0 strays Not yet."),
    (3081, "0 of 6 met · 1 stray Not yet."),
  ] {
    drum(tab, [at])
    wait(Duration.from_ms(11_520 - at))
    expect prompt(tab) == "{figures} Next is the same bolt, at half speed."
    wait(5760ms)
  }

  expect heard(:thunder)[..6] == [2880, 5040, 5760, 7920, 8280, 10_080]
  pulse = (heard(:drip) + heard(:tick)).sorted()
  expect pulse == List.filled_by(pulse.size, i => 360 * Int(i) - 5760) and pulse.size > 4 * 48
  pause_and(tab, "Finish")
  expect report(tab)[0] == "Bolt 1 3 Unfinished"
}

test "in every storm, at full speed and slower, sound crosses one ring in a beat" {
  storm = each(storms)
  pace = each(full_speed, two_thirds, half_speed)
  (beat, ring_meters) = (storm.beat * pace.percent / 100, storm.ring_meters * pace.percent / 100)
  tab = practice_storm(storm: storm, pace: pace)
  rings = storm.opening.map(meters => (F64(meters) / F64(storm.ring_meters)).round_to(2))
  expect fork_rings(tab) == rings
  expect tab.texts(css(".ring .distance")).last() == "{(7 * ring_meters).with_commas()} m"
  wait(Duration.from_ms(2 * beat))
  expect front_rings(tab, ".spark") == rings.map(ring => (ring - 2.0).round_to(2))
  expect places(tab, ".playhead") == [25.0]
  wait(Duration.from_ms(6 * beat))
  expect heard(:thunder) == storm.opening.map(meters => 3 * meters * pace.percent / 100)
}

test "each sight shows just what it does in a night, and the first count-in shows nothing" {
  (choice, fronts, approaches, coming, unlit) = each(
    ("Sound in sight", 4, 1, 4, 0),
    ("Into the rain", 3, 0, 0, 0),
    ("By the flash alone", 0, 0, 0, 1),
  )
  (speed, beat) = each(("A quarter faster", 600), ("Full speed", 750), ("Half speed", 1500))
  tab = open_tab("/")
  tab.set_frame_rate(4)
  for button in ["Practice", choice, speed, "Start"] { tab.click(button) }
  wait(Duration.from_ms(499 + 4 * beat))
  expect tab.is_visible("Get ready") and tab.count(css(".fork, .front, .clap")) == 0
  wait(Duration.from_ms(1 + 3 * beat / 2))
  expect heading(tab) == ["Bolt 1", choice, speed]
  expect [".front", ".approach", ".clap", ".unlit"].map(part => tab.count(css(part)))
    == [fronts, approaches, coming, unlit]
}

test "choices made in a pause apply to the try that starts again, and are kept for practice alone" {
  tab = open_tab("/")
  start_practice(tab, "Practice", ["By the flash alone"], 750)
  for _ in 0..6 {
    expect tab.count(css(".front, .clap")) == 0 and tab.count(css(".fork")) == 4
    wait(250ms)
  }

  tab.press("space")
  wait(500ms)
  pause_and(tab, "Into the rain")
  tab.click("Two thirds")
  expect tab.is_visible("Bolt 1 will start again at two thirds, after a count-in.")
  tab.click("Resume")
  expect heading(tab) == ["Bolt 1", "Into the rain", "Two thirds"]
  drum(tab, [500 + 4500 + 2250, 2250, 2250, 1125])
  wait(1125ms)
  pause_and(tab, "Finish")
  expect report(tab)[0] == "Bolt 1 1 Learned"

  tab.reload()
  tab.click("Practice")
  expect tab.texts(css("dialog [aria-pressed=true]")) == ["Into the rain", "Two thirds"]
  tab.click("Cancel")
  skipped = Speaker.play.calls.size
  tab.click("Play")
  wait(5s)
  expect heard(:drip, skipped: skipped)[4..7] == [0, 750, 1500]
  expect tab.is_visible("Sound in sight") and tab.count(css(".front")) == 4
}

test "however practice is paused, it falls silent, and a try that's all but over isn't counted" {
  tab = practice_storm()
  drum(tab, clean_opening)
  wait(749ms)
  pause_by(tab, each(WayToPause.all))
  notes = Speaker.play.calls.size
  wait(60s)
  tab.show()
  expect tab.is_visible(role(:dialog)) and tab.count(css(".fork, .clap, .tap")) == 0
  expect Speaker.hush.calls.size == 1 and Speaker.play.calls.size == notes
  tab.type("Volume", "30")
  tab.press("escape")
  expect tab.is_focused("Strike the snare") and Speaker.set_volume.calls.last()?.args.percent == 30
  wait(3500ms + 6s)
  expect heard(:thunder, skipped: notes) == [1500, 3000, 4500, 5250]
  pause_and(tab, "Finish")
  expect report(tab)[0] == "Bolt 1 0 Unfinished"
}

test "a count-in after a pause still shows the last try, unless a bolt was skipped" {
  tab = practice_storm()
  drum(tab, [1500])
  wait(9s)
  pause_and(tab, "Half speed")
  tab.click("Resume")
  expect prompt(tab) == "1 of 4 met · 0 strays Not yet. Next is the same bolt, at half speed."
  expect places(tab, ".tap") == [25.0]
  pause_and(tab, "Skip this bolt")
  expect tab.is_visible("Get ready") and tab.count(css(".clap, .tap")) == 0
  expect heading(tab) == ["Bolt 2", "Sound in sight", "Half speed"]
  pause_and(tab, "Finish")
  expect report(tab)[..2] == ["Bolt 1 1 Skipped", "Bolt 2 0 Unfinished"]
}

test "settings from before there was practice are kept, and it starts with the usual choices" {
  tab = open_blank_tab()
  tab.store(:local, "preferences", `{"volume":30,"lag":60}`)
  tab.visit("/")
  tab.click("Practice")
  expect tab.texts(css("dialog [aria-pressed=true]")) == ["Sound in sight", "Full speed"]
  tab.click("Half speed")
  tab.click("Start")
  tab.click("Pause")
  expect tab.value("Volume") == "30" and tab.value("Timing correction") == "60"
}

test "a speed that was saved before there was a faster one is still the one that's offered" {
  (saved, title) =
    each(("full", "Full speed"), ("two_thirds", "Two thirds"), ("half", "Half speed"))
  tab = open_blank_tab()
  tab.store(
    :local,
    "preferences",
    `{"volume":30,"lag":60,"sight":"fading","speed":"` + saved + `"}`,
  )
  tab.visit("/")
  tab.click("Practice")
  expect tab.texts(css("dialog [aria-pressed=true]")) == ["Into the rain", title]
}

test "two tabs practice at once, each at its own chosen speed, and both their choices are kept" {
  first = practice_storm()
  second = open_tab("/")
  for button in ["Practice", "Half speed", "Start"] { second.click(button) }
  drum(first, clean_opening)
  wait(750ms)
  expect prompt(first) == "4 of 4 met · 0 strays Learned! Next is bolt 2, at full speed."
  pause_and(first, "Into the rain")
  expect heading(second) == ["Bolt 1", "Sound in sight", "Half speed"]
  first.reload()
  first.click("Practice")
  expect first.texts(css("dialog [aria-pressed=true]")) == ["Into the rain", "Half speed"]
}

test "the choices apply even if the browser can't save them" {
  tab = open_tab("/")
  tab.set_storage_full(true)
  start_practice(tab, "Practice", ["Into the rain", "Half speed"], 1500)
  expect heading(tab) == ["Bolt 1", "Into the rain", "Half speed"] and tab.count(css(".fork")) == 4
}

// The waits between taps that meet a shower's opening a quarter faster, from its flash.
const fast_opening = [1200, 1200, 1200, 600]

// Waits for the next bolt to flash, which it has to do after just this many milliseconds.
fn expect_flash_in(tab: BrowserTab, ms: Int) {
  wait(Duration.from_ms(ms - 1))
  expect tab.count(css(".fork")) == 0
  wait(1ms)
  expect tab.count(css(".fork")) > 0
}

test "a quarter faster, a shower is four fifths as far away, with a beat every 600 ms" {
  tab = practice_storm(pace: quarter_faster)
  expect heading(tab) == ["Bolt 1", "Sound in sight", "A quarter faster"]
  expect tab.texts(css(".ring .distance"))
    == ["400 m", "600 m", "800 m", "1,000 m", "1,200 m", "1,400 m"]
  expect fork_rings(tab) == [2.0, 4.0, 6.0, 7.0]
  drum(tab, fast_opening[..1])
  expect front_rings(tab, ".spark") == [0.0, 2.0, 4.0, 5.0]
  drum(tab, fast_opening[1..])
  wait(600ms)
  expect prompt(tab) == "4 of 4 met · 0 strays Learned! Next is bolt 2, a quarter faster."
  expect_flash_in(tab, 7200 - 4800)
  expect heading(tab)[0] == "Bolt 2" and heard(:thunder) == [1200, 2400, 3600, 4200]
  expect heard(:drip) == List.filled_by(17, i => 600 * Int(i) - 2400) and heard(:tick).is_empty()
}

test "a quarter faster, a squall keeps its five claps" {
  tab = practice_storm(storm: squall, pace: quarter_faster)
  expect fork_rings(tab) == [480.0, 880.0, 960.0, 1440.0, 1680.0].map(m => (m / 240.0).round_to(2))
  expect tab.texts(css(".ring .distance")).last() == "1,680 m"
  drum(tab, [1440, 1200, 240, 1440, 720])
  wait(720ms)
  expect prompt(tab) == "5 of 5 met · 0 strays Learned! Next is bolt 2, a quarter faster."
  expect_flash_in(tab, 8640 - 5760)
  expect heard(:thunder) == [1440, 2640, 2880, 4320, 5040]
}

test "a quarter faster, a tempest's two sixteenths are one accent, and at full speed two claps" {
  tab = practice_storm(storm: tempest, pace: quarter_faster)
  expect fork_rings(tab) == [2.0, 3.5, 4.0, 5.5, 5.75, 7.0]
  expect [".tie", ".front", ".clap", ".clap.accent"].map(part => tab.count(css(part)))
    == [1, 5, 5, 1]
  expect tab.count(css(":nth-child(4 of .fork) > .tie")) == 1
  expect tab.count(css(`:nth-child(4 of .front) > .spark[r="14"]`)) == 1
  expect tab.count(css(`.halo[r="54"]`)) == 2
  expect tab.texts(css(".hint")) == ["Circled forks are one accent. Strike once."]

  // Playing both sixteenths is one tap too many.
  drum(tab, [1152, 864, 288, 864, 144, 720])
  wait(576ms)
  expect prompt(tab) == "5 of 5 met · 1 stray Not yet. Next is the same bolt, a quarter faster."
  expect heard(:thunder) == [1152, 2016, 2304, 3168, 4032]
  drum(tab, [2304 + 1152])
  wait(3456ms + 2880ms)
  expect [".tie", ".front", ".clap"].map(part => tab.count(css(part))) == [0, 6, 6]
  expect tab.texts(css(".hint")) == ["Strike as each spark lands on your drum."]

  drum(tab, [1440, 1080, 360, 1080, 180, 900])
  drum(tab, [720 + 2304 + 1152, 864, 288, 864, 864])
  wait(576ms)
  expect prompt(tab) == "5 of 5 met · 0 strays Learned! Next is bolt 2, a quarter faster."
}

test "two failures a quarter faster lead to full speed, where a clean try only leads back up" {
  tab = practice_storm(pace: quarter_faster)
  drum(tab, [1200, 7200])
  wait(3600ms)
  expect prompt(tab) == "1 of 4 met · 0 strays Not yet. Next is the same bolt, at full speed."
  expect_flash_in(tab, 7800 - 4800)
  expect heading(tab) == ["Bolt 1", "Sound in sight", "Full speed"]
  drum(tab, clean_opening)
  wait(750ms)
  expect prompt(tab) == "4 of 4 met · 0 strays Clean. Next is the same bolt, a quarter faster."
  expect_flash_in(tab, 8400 - 6000)
  expect heading(tab) == ["Bolt 1", "Sound in sight", "A quarter faster"]
  drum(tab, fast_opening)
  wait(600ms)
  pause_and(tab, "Finish")
  expect report(tab)[0] == "Bolt 1 4 Learned"
}

test "six failures go down through every speed, and the next bolt starts a quarter faster again" {
  tab = practice_storm(pace: quarter_faster)
  for (speed, beat, next_beat) in [
    ("A quarter faster", 600, 600),
    ("A quarter faster", 600, 750),
    ("Full speed", 750, 750),
    ("Full speed", 750, 1125),
    ("Two thirds", 1125, 1125),
    ("Two thirds", 1125, 1500),
  ] {
    expect heading(tab)[2] == speed
    drum(tab, [2 * beat])
    expect tab.texts(css(".verdict")) == ["Perfect"]
    expect_flash_in(tab, 6 * beat + 4 * next_beat)
  }

  expect heading(tab) == ["Bolt 1", "Sound in sight", "Half speed"]
  pause_and(tab, "Skip this bolt")
  expect heading(tab) == ["Bolt 2", "Sound in sight", "A quarter faster"]
  pause_and(tab, "Finish")
  expect report(tab)[0] == "Bolt 1 6 Skipped"
}

test "a quarter faster the margins are still 300 ms, after the timing correction" {
  tab = practice_storm(pace: quarter_faster, correction: 60)
  for (at, words) in [
    (959, "0 strays You listened. Next is the same bolt, a quarter faster."),
    (4561, "0 strays You listened. Next is the same bolt, a quarter faster."),
    (960, "1 stray Not yet. Next is the same bolt, a quarter faster."),
    (4560, "1 stray Not yet. Next is the same bolt, at full speed."),
  ] {
    drum(tab, [at])
    wait(Duration.from_ms(4800 - at))
    expect prompt(tab) == "0 of 4 met · {words}"
    wait(2400ms)
  }

  pause_and(tab, "Finish")
  expect report(tab)[0] == "Bolt 1 2 Unfinished"
}

test "a quarter faster is offered first, can be chosen in a pause, and is kept for practice alone" {
  speeds = css("dialog [aria-label=Speed] button")
  titles: List<Text> = ["A quarter faster", "Full speed", "Two thirds", "Half speed"]
  tab = practice_storm()
  drum(tab, [1500])
  wait(500ms)
  pause_and(tab, "A quarter faster")
  expect tab.texts(speeds) == titles
  expect tab.is_visible("Bolt 1 will start again a quarter faster, after a count-in.")
  tab.click("Resume")
  expect_flash_in(tab, 500 + 2400)
  drum(tab, fast_opening)
  wait(600ms)
  pause_and(tab, "Finish")
  expect report(tab)[0] == "Bolt 1 1 Learned"

  tab.reload()
  tab.click("Practice")
  expect tab.texts(speeds) == titles
  expect tab.texts(css("dialog [aria-pressed=true]")) == ["Sound in sight", "A quarter faster"]
  tab.click("Cancel")
  skipped = Speaker.play.calls.size
  tab.click("Play")
  wait(5s)
  expect heard(:drip, skipped: skipped)[4..7] == [0, 750, 1500]
}
