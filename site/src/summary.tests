import test_tabs { css, open_tab, wait }
import ./helpers {
  Silent, card_button, clean_opening, drum, figures, finish, fork_rings, heading, heard, link,
  number_in, pause_and, places, prompt, report, set_slider, skip_through, skip_through_link,
  start_night, start_practice, stat,
}
import ./speaker { Speaker }

with test_tabs, Speaker = Silent {}

test "the summary adds up the night, and has a card for each bolt" {
  set_time_limit(120s)
  tab = start_night()
  drum(tab, [1520, 680, 860, 1540, 2900, 750, 750, 4500])
  finish(tab)

  // The taps that met a clap were 20, 60, 100 and 0 ms late. No bolt was clean, so there's no
  // average.
  early = tab.count(css("li:nth-child(-n+4) .clap"))
  middle = tab.count(css("li:nth-child(-n+8) .clap")) - early
  late = tab.count(css("li:nth-child(n+9) .clap"))
  expect figures(tab) == [
    "Points, a new best 280",
    "In step {280 / (early + 2 * middle + 3 * late)}%",
    "Claps met 4 of {early + middle + late}",
    "Strays 1",
  ]
  expect tab.count(css("li")) == 12
  expect tab.texts(css("li .heading span"))[..2] == ["3 of 4 met · 180", "1 of 3 met · 100"]
  expect tab.texts(css("li small"))[1] == "Your answer, echoed."
  expect tab.count(css("li:nth-child(2) .tip.drummer")) == 3
}

test "a night of silence has a summary, which a late Space doesn't dismiss" {
  set_time_limit(120s)
  tab = start_night()
  finish(tab)
  tab.press("space")
  expect tab.texts(css("h1")) == ["The storm played on"]
  expect tab.texts(css("dt")) == ["Points", "In step", "Claps met", "Strays"]
  expect stat(tab, "Points") == "0" and stat(tab, "In step") == "0%"
  tab.click("Choose a storm")
  expect tab.is_visible("Play") and tab.count(css(".best")) == 0
}

test "each card draws its bolt and its taps to the storm's own scale" {
  tab = skip_through_link("tempest.7.1440.1440")
  rings = List.filled_by(6, i => {
    tip = css("li:first-child :nth-child({i + 1} of .tip)")
    (number_in(tab, tip, "cx").hypot(number_in(tab, tip, "cy")) / 100.0).round_to(2)
  })

  expect rings == [2.0, 3.5, 4.0, 5.5, 5.75, 7.0]
  expect places(tab, ".tap") == [25.0, 50.0] and places(tab, ".clap.perfect") == [25.0, 50.0]
}

test "a card's bolt keeps its number and its shape, and its accent is still one at half speed" {
  set_time_limit(120s)
  tab = start_night()
  drum(tab, [6000 + 1356, 324, 1320, 1500])
  wait(1500ms)
  expect fork_rings(tab) == [1.95, 2.06, 4.0, 6.0]
  shape = [".trunk", ".twigs"].map(part => tab.attribute(css(".channel {part}"), "d"))
  finish(tab)

  skipped = Speaker.play.calls.size
  start_practice(tab, card_button(2), ["Half speed"], 1500)
  expect heading(tab) == ["Bolt 2", "Sound in sight", "Half speed"]
  expect [".trunk", ".twigs"].map(part => tab.attribute(css(".channel {part}"), "d")) == shape

  // A ring is now 500 m, and the forks are at 976, 1003, 2000 and 3000.
  expect fork_rings(tab) == [1.95, 2.01, 4.0, 6.0]
  expect tab.count(css(".tie")) == 1 and tab.count(css(".fork.yours")) == 4
  drum(tab, [2928, 3072, 3000])
  wait(3s)
  expect heard(:thunder, skipped: skipped) == [2928, 6000, 9000]
  expect report(tab) == ["Bolt 2 1 Learned"]
}

test "a card's bolt keeps its shape a quarter faster, and the summary is as it was afterward" {
  set_time_limit(120s)
  tab = start_night()
  drum(tab, [6000 + 1356, 324, 1320, 1500])
  wait(1500ms)
  shape = [".trunk", ".twigs"].map(part => tab.attribute(css(".channel {part}"), "d"))
  finish(tab)

  (screen, skipped) = (tab.screen(), Speaker.play.calls.size)
  start_practice(tab, card_button(2), ["A quarter faster"], 600)
  expect [".trunk", ".twigs"].map(part => tab.attribute(css(".channel {part}"), "d")) == shape

  // A ring is now 200 m, and the forks are at 390, 412, 800 and 1200.
  expect fork_rings(tab) == [1.95, 2.06, 4.0, 6.0] and tab.count(css(".tie")) == 1
  drum(tab, [1170, 1230, 1200])
  wait(1200ms)
  expect heard(:thunder, skipped: skipped) == [1170, 2400, 3600]
  expect report(tab) == ["Bolt 2 1 Learned"]
  tab.click("Back")
  expect tab.screen() == screen
}

test "practicing the missed bolts leaves the summary, the best and the last duet as they were" {
  set_time_limit(120s)
  tab = start_night()
  drum(tab, clean_opening)
  finish(tab)
  (screen, sent) = (tab.screen(), link(tab))
  saved = ["bests", "last-duet"].map(key => tab.stored(:local, key))

  // These taps are late, which would move the summary's average if it heard of them.
  start_practice(tab, "Practice missed bolts", [], 750)
  drum(tab, [1600, 1500, 1500, 750])
  wait(650ms)
  expect prompt(tab) == "4 of 4 met · 0 strays Learned! Next is bolt 3, at full speed."
  pause_and(tab, "Skip this bolt")
  pause_and(tab, "Finish")
  expect report(tab)
    == ["Bolt 2 1 Learned", "Bolt 3 0 Skipped"]
      + List.filled_by(9, i => "Bolt {i + 4} 0 Unfinished")

  tab.click("Back")
  expect figures(tab).has("Points, a new best 400") and tab.screen() == screen and link(tab) == sent
  expect ["bests", "last-duet"].map(key => tab.stored(:local, key)) == saved
  tab.reload()
  expect tab.texts(css(".best")) == ["Best 400"]
  skip_through(tab, "Hear your last duet")
  expect link(tab) == sent
}

// The first bolt is met with a stray, the answer brings back its rhythm, and that's met cleanly.
test "a bolt with just a stray counts as missed, and a clean one doesn't" {
  tab = skip_through_link("shower.7.1500.700.800.1500.750.2250.1500.1500.3000.1500.1500")
  tab.click("Practice missed bolts")
  tab.click("Start")
  pause_and(tab, "Finish")
  expect report(tab).size == 11
    and report(tab)[..2] == ["Bolt 1 0 Unfinished", "Bolt 3 0 Unfinished"]
}

test "a recording's bolt is practiced with your own drum, and nothing is saved of it" {
  tab = skip_through_link("squall.7.1800.1500")
  screen = tab.screen()
  skipped = Speaker.play.calls.size
  start_practice(tab, card_button(1), [], 900)
  expect tab.is_focused("Strike the snare")
  drum(tab, [1800, 1500, 300, 1800, 900])
  wait(900ms)
  expect heard(:snare, skipped: skipped) == [1800, 3300, 3600, 5400, 6300]
  expect report(tab) == ["Bolt 1 1 Learned"]

  tab.click("Back")
  expect figures(tab).has("Points 200") and tab.screen() == screen
  tab.click("Choose a storm")
  expect tab.count(css(".best")) == 0 and not tab.is_visible("Hear your last duet")
}

test "a recording's bolt is practiced under your own correction, and its claps wait for that" {
  tab = open_tab("/?duet=shower.7.1500")
  set_slider(tab, "Timing correction", 200)
  skip_through(tab, "Hear the duet you were sent")
  start_practice(tab, card_button(1), [], 750)
  wait(1840ms)
  expect tab.count(css(".missed")) == 0
  wait(1ms)
  expect places(tab, ".clap.missed") == [25.0] and tab.count(css(".fork.missed")) == 1
  expect tab.count(css(":nth-child(1 of .fork).missed")) == 1
  drum(tab, [3200 - 1841])
  expect tab.texts(css(".verdict")) == ["Perfect"]
}

// The answer is five sixteenths in a row.
test "a card's run of sixteenths is merged in pairs a quarter faster, and not at two thirds" {
  tab = skip_through_link("tempest.7.7200.180.180.180.180")
  (speed, beat, circles, waits) = each<(Text, Int, Int, List<Int>)>(
    ("A quarter faster", 576, 2, [1152, 288, 288]),
    ("Two thirds", 1080, 0, [2160, 270, 270, 270, 270]),
  )
  start_practice(tab, card_button(2), [speed], beat)
  expect [".fork", ".tie", ".staff .clap"].map(part => tab.count(css(part)))
    == [5, circles, waits.size]
  drum(tab, waits)
  wait(Duration.from_ms(8 * beat - waits.sum()))
  expect report(tab) == ["Bolt 2 1 Learned"]
}
