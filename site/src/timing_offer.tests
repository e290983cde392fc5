import test_tabs { BrowserTab, css, wait }
import ./helpers { Silent, drum, finish, skip_through, squall, start_night, stat, tempest }
import ./speaker { Speaker }

with test_tabs, Speaker = Silent {}

const offer_button = "Correct for my timing"
const advice = "It takes a clean bolt to measure your timing: every clap met, and no stray. If you’re always late, you can set the correction by hand under “Sound and timing”, on the first screen."

// Taps at these times after the first flash, and sits out the night.
fn play(tab: BrowserTab, times: [Int]) {
  drum(tab, List.filled_by(times.size, i => times[i] - (if i == 0 { 0 } else { times[i - 1] })))
  finish(tab)
}

// All that the summary says of timing: its average, its button and its sentences.
fn timing_words(tab: BrowserTab) -> List<Text> {
  tab.texts(css("dl > div", showing: "On average"))
    + tab.texts(css(".actions button", showing: "orrect"))
    + tab.texts(css(".summary > p"))
}

fn open_settings(tab: BrowserTab) {
  tab.click("Choose a storm")
  tab.click("Sound and timing")
}

test "a squall that's played 200 ms late gets advice, and is on time once that's taken" {
  set_time_limit(120s)
  taps = [2000, 3500, 3800, 5600, 6500]
  tab = start_night(storm: squall, frame_rate: 2)
  play(tab, taps)
  expect stat(tab, "Claps met").starts_with("1 of") and stat(tab, "Strays") == "4"
  expect timing_words(tab) == [advice]

  open_settings(tab)
  tab.type("Timing correction", "200")
  tab.click("Done")
  tab.click("Play")
  wait(4100ms)
  play(tab, taps)
  expect stat(tab, "Points") == "500" and timing_words(tab) == ["On average On time"]
}

// Bolt 2 has a clap every 180 ms. With its first skipped, each tap is taken for the clap before.
test "a skipped clap in a tempest's run doesn't make an early drummer look late" {
  set_time_limit(120s)
  tab = start_night(storm: tempest, frame_rate: 2)
  answer = List.filled_by(21, i => 5760 + 1440 + 180 * Int(i))
  run = List.filled_by(20, i => 11_520 + 1575 + 180 * Int(i))
  play(tab, [1395, 2475, 2835, 3915, 4095, 4995] + answer + run)
  expect stat(tab, "Points") == "1,400"
  expect timing_words(tab) == ["On average 45 ms early", offer_button]

  tab.click(offer_button)
  skip_through(tab, "Listen back")
  expect timing_words(tab) == ["On average 45 ms early"]
  open_settings(tab)
  expect tab.value("Timing correction") == "-45"
}

// The last three have only a stray, a tap in the second bolt, and a tap in the twelfth.
test "with no clean bolt, a tap in any storm's turn gets advice, except in a recording" {
  set_time_limit(120s)
  (taps, points) = each<(List<Int>, Text)>(
    ([1630], "40"),
    ([1560, 2200, 3060, 4560, 5310], "250"),
    ([2200], "0"),
    ([13_200], "0"),
    ([133_200], "0"),
  )
  tab = start_night(frame_rate: 2)
  play(tab, taps)
  expect stat(tab, "Points") == points and timing_words(tab) == [advice]
  skip_through(tab, "Listen back")
  expect stat(tab, "Points") == points and timing_words(tab).is_empty()
}

test "silence, an answer alone, or a tap too soon to count says nothing of timing" {
  set_time_limit(120s)
  tab = start_night(frame_rate: 2)
  play(tab, each<List<Int>>([], [7500], [1199]))
  expect timing_words(tab).is_empty()
}

test "a bolt that isn't clean never calls the taps more than the page can correct" {
  set_time_limit(120s)
  tab = start_night(frame_rate: 2)
  tab.press("escape")
  tab.type("Timing correction", "200")
  tab.click("Resume")
  wait(3500ms)
  play(tab, [1760, 3260, 4760])
  expect stat(tab, "Points") == "210" and timing_words(tab) == [advice]
}

// Four taps are 60 ms late with no correction, and three are 180 ms late with one of 150.
test "the average is taken after each bolt's correction, and the offer before it" {
  set_time_limit(120s)
  tab = start_night(frame_rate: 2)
  drum(tab, [1560, 1500, 1500, 750, 2190, 750, 750])
  wait(3500ms)
  tab.press("escape")
  tab.type("Timing correction", "150")
  tab.click("Resume")
  wait(3500ms)
  play(tab, [1680, 2430, 3180])
  expect stat(tab, "Points") == "580"
  expect timing_words(tab) == ["On average 47 ms late", offer_button]
  tab.click(offer_button)
  expect timing_words(tab) == ["On average 47 ms late", "Timing corrected"]
  open_settings(tab)
  expect tab.value("Timing correction") == "111"
}

test "an average that's just short of 25 ms gets no offer, and one of 25 ms does" {
  set_time_limit(120s)
  (last_tap, words, correction) = each<(Int, List<Text>, Text)>(
    (5226, ["On average 24 ms early"], "0"),
    (5225, ["On average 25 ms early", offer_button], "-25"),
  )
  tab = start_night(frame_rate: 2)
  play(tab, [1475, 2975, 4475, last_tap])
  expect timing_words(tab) == words
  if words.has(offer_button) { tab.click(offer_button) }
  open_settings(tab)
  expect tab.value("Timing correction") == correction
}

// Moves the slider in a practice's pause, and comes back to the summary.
fn slide_in_practice(tab: BrowserTab, correction: Int) {
  tab.click("Practice missed bolts")
  tab.click("Start")
  tab.click("Pause")
  tab.type("Timing correction", "{correction}")
  tab.click("Finish")
  tab.click("Back")
}

test "a correction that's been undone is offered again, and isn't called corrected" {
  set_time_limit(120s)
  (correction, buttons) =
    each<(Int, List<Text>)>((0, [offer_button]), (50, []), (60, ["Timing corrected"]))
  tab = start_night(frame_rate: 2)
  play(tab, [1560, 3060, 4560, 5310])
  tab.click(offer_button)
  slide_in_practice(tab, correction)
  expect timing_words(tab) == ["On average 60 ms late"] + buttons
  if correction == 0 { tab.click(offer_button) }
  open_settings(tab)
  expect tab.value("Timing correction") == if correction == 50 { "50" } else { "60" }
}

// The moves are drawn within one night, since a night for each list of them would take minutes.
test "however the correction moves, the summary's button is true of the one that's saved" {
  set_time_limit(120s)
  tab = start_night(frame_rate: 1)
  play(tab, [1560, 3060, 4560, 5310])
  tab.click(offer_button)

  // These are on both sides of where an offer begins, for a drummer who's 60 ms late.
  settings = [-200, 0, 35, 36, 60, 84, 85]
  var correction = 60
  for _ in 0..80 {
    if (correction - 60).abs() >= 25 and Random.below(2) == 0 {
      tab.click(offer_button)
      correction = 60
    } else {
      correction = settings[Random.below(settings.size)]
      if Random.below(2) == 0 {
        slide_in_practice(tab, correction)
      } else {
        tab.store(:local, "preferences", "\{\"volume\":85,\"lag\":{correction}\}")
      }
    }

    expect (tab.stored(:local, "preferences") else "").contains("\"lag\":{correction}")
    expect tab.count(css("button:disabled", text: "Timing corrected"))
      == if correction == 60 { 1 } else { 0 }
    expect tab.count(css("button:enabled", text: offer_button))
      == if (correction - 60).abs() >= 25 { 1 } else { 0 }
  }
}
