import test_tabs { BrowserTab, css, wait }
import ./helpers {
  Silent, card_button, drum, finish, pause_and, skip_through, squall, start_night, start_practice,
  stat, tempest,
}
import ./speaker { Speaker }

with test_tabs, Speaker = Silent {}

const offer_button = "Correct for my timing"
const advice = "It takes a clean bolt to measure your timing: every clap met, and no stray. If you’re always late, you can set the correction by hand under “Sound and timing”, on the first screen."

// Taps at these times after the first flash, and sits out the night.
fn play(tab: BrowserTab, times: [Int]) {
  drum(tab, List.filled_by(times.size, i => times[i] - (if i == 0 { 0 } else { times[i - 1] })))
  finish(tab)
}

// All that the summary says of timing: its average, its button and its sentences.
fn timing_words(tab: BrowserTab) -> List<Text> {
  tab.texts(css("dl > div", showing: "On average"))
    + tab.texts(css(".actions button", showing: "orrect"))
    + tab.texts(css(".summary > p"))
}

fn open_settings(tab: BrowserTab) {
  tab.click("Choose a storm")
  tab.click("Sound and timing")
}

// What is offered.

test "the summary offers to correct a steady lean, once" {
  set_time_limit(120s)
  tab = start_night()
  drum(tab, [1560, 1500, 1500, 750])
  finish(tab)
  tab.click(offer_button)
  expect tab.is_disabled("Timing corrected")
  open_settings(tab)
  expect tab.texts(css(".correction")) == ["Your taps count as 60 ms earlier than they arrive."]
}

test "an average that's just short of 25 ms gets no offer, and one of 25 ms does" {
  set_time_limit(120s)
  (last_tap, words, correction) = each<(Int, List<Text>, Text)>(
    (5226, ["On average 24 ms early"], "0"),
    (5225, ["On average 25 ms early", offer_button], "-25"),
  )
  tab = start_night(frame_rate: 2)
  play(tab, [1475, 2975, 4475, last_tap])
  expect timing_words(tab) == words
  if words.has(offer_button) { tab.click(offer_button) }
  open_settings(tab)
  expect tab.value("Timing correction") == correction
}

test "an early average is added to the correction that's already there, up to its limit" {
  set_time_limit(120s)
  (ms, corrected) = each((-30, 90), (-180, 200))
  tab = start_night(correction: ms)
  drum(tab, [1440 + ms, 1500, 1500, 750])
  finish(tab)
  expect stat(tab, "On average") == "60 ms early"
  tab.click(offer_button)
  open_settings(tab)
  expect tab.texts(css(".correction"))
    == ["Your taps count as {corrected} ms later than they arrive."]
}

test "a correction that was made in a pause isn't made again by the summary" {
  set_time_limit(120s)
  tab = start_night()
  drum(tab, [1560, 1500, 1500, 750])
  wait(2s)
  tab.press("escape")
  tab.type("Timing correction", "60")
  tab.click("Resume")
  finish(tab)
  expect stat(tab, "On average") == "60 ms late"
  expect tab.count(css("button", showing: "Correct")) == 0
}

// Four taps are 60 ms late with no correction, and three are 180 ms late with one of 150.
test "the average is taken after each bolt's correction, and the offer before it" {
  set_time_limit(120s)
  tab = start_night(frame_rate: 2)
  drum(tab, [1560, 1500, 1500, 750, 2190, 750, 750])
  wait(3500ms)
  tab.press("escape")
  tab.type("Timing correction", "150")
  tab.click("Resume")
  wait(3500ms)
  play(tab, [1680, 2430, 3180])
  expect stat(tab, "Points") == "580"
  expect timing_words(tab) == ["On average 47 ms late", offer_button]
  tab.click(offer_button)
  expect timing_words(tab) == ["On average 47 ms late", "Timing corrected"]
  open_settings(tab)
  expect tab.value("Timing correction") == "111"
}

// The drummer is `late` for each clap of two bolts. The slider is at `first` for one, at `second`
// for the other, and another tab may move it to `third` before the summary's offer is taken.
test "the summary's correction is just how late the taps arrived, whatever the slider was at" {
  set_time_limit(120s)
  (late, first, second, third) = each(
    (60, 0, 0, 0),
    (60, 0, 0, 60),
    (60, 0, 30, 30),
    (90, 0, 150, 150),
    (-80, 40, -20, 100),
    (0, 0, 0, 100),
  )
  tab = start_night(correction: first)
  drum(tab, [1500 + late, 1500, 1500, 750])

  // This answer is judged to be right on beats 2, 3 and 4, so the next bolt's claps are too.
  drum(tab, [2250 - late + first, 750, 750])
  wait(3500ms)
  tab.press("escape")
  tab.type("Timing correction", "{second}")
  tab.click("Resume")
  drum(tab, [3500 + 1500 + late, 750, 750])
  finish(tab)
  expect stat(tab, "Claps met").starts_with("7 of")

  tab.store(:local, "preferences", "\{\"volume\":85,\"lag\":{third}\}")
  expect tab.count(css("button", showing: "Correct")) == if third == late { 0 } else { 1 }
  if third != late { tab.click(offer_button) }
  open_settings(tab)
  expect tab.value("Timing correction") == "{late}"
}

// Bolts that aren't clean.

test "a squall that's played 200 ms late gets advice, and is on time once that's taken" {
  set_time_limit(120s)
  taps = [2000, 3500, 3800, 5600, 6500]
  tab = start_night(storm: squall, frame_rate: 2)
  play(tab, taps)
  expect stat(tab, "Claps met").starts_with("1 of") and stat(tab, "Strays") == "4"
  expect timing_words(tab) == [advice]

  open_settings(tab)
  tab.type("Timing correction", "200")
  tab.click("Done")
  tab.click("Play")
  wait(4100ms)
  play(tab, taps)
  expect stat(tab, "Points") == "500" and timing_words(tab) == ["On average On time"]
}

// Bolt 2 has a clap every 180 ms. With its first skipped, each tap is taken for the clap before.
test "a skipped clap in a tempest's run doesn't make an early drummer look late" {
  set_time_limit(120s)
  tab = start_night(storm: tempest, frame_rate: 2)
  answer = List.filled_by(21, i => 5760 + 1440 + 180 * Int(i))
  run = List.filled_by(20, i => 11_520 + 1575 + 180 * Int(i))
  play(tab, [1395, 2475, 2835, 3915, 4095, 4995] + answer + run)
  expect stat(tab, "Points") == "1,400"
  expect timing_words(tab) == ["On average 45 ms early", offer_button]

  tab.click(offer_button)
  skip_through(tab, "Listen back")
  expect timing_words(tab) == ["On average 45 ms early"]
  open_settings(tab)
  expect tab.value("Timing correction") == "-45"
}

// The last three have only a stray, a tap in the second bolt, and a tap in the twelfth.
test "with no clean bolt, a tap in any storm's turn gets advice, except in a recording" {
  set_time_limit(120s)
  (taps, points) = each<(List<Int>, Text)>(
    ([1630], "40"),
    ([1560, 2200, 3060, 4560, 5310], "250"),
    ([2200], "0"),
    ([13_200], "0"),
    ([133_200], "0"),
  )
  tab = start_night(frame_rate: 2)
  play(tab, taps)
  expect stat(tab, "Points") == points and timing_words(tab) == [advice]
  skip_through(tab, "Listen back")
  expect stat(tab, "Points") == points and timing_words(tab).is_empty()
}

test "silence, an answer alone, or a tap too soon to count says nothing of timing" {
  set_time_limit(120s)
  tab = start_night(frame_rate: 2)
  play(tab, each<List<Int>>([], [7500], [1199]))
  expect timing_words(tab).is_empty()
}

// The limit.

fn limit_sentence(lean: Str) -> Text {
  "Your taps arrived {lean} on average, which is more than the page can correct: its limit is 200 ms."
}

test "a correction that's already at its limit isn't offered again, and the summary says why" {
  set_time_limit(120s)
  (limit, first_tap, side) = each((200, 1760, "late"), (-200, 1240, "early"))
  tab = start_night(correction: limit)
  drum(tab, [first_tap, 1500, 1500, 750])
  finish(tab)
  expect stat(tab, "Points") == "280" and stat(tab, "On average") == "60 ms {side}"
  expect tab.texts(css(".actions button"))
    == ["Play again", "Practice missed bolts", "Listen back", "Copy a link", "Choose a storm"]
  expect tab.texts(css(".limit")) == [limit_sentence("260 ms {side}")]

  skip_through(tab, "Listen back")
  expect tab.count(css(".limit")) == 0
}

test "taps that are beyond the limit are corrected up to it, and from 25 ms beyond, it's explained" {
  set_time_limit(120s)
  (late, points, is_explained) = each((260, "160", true), (225, "280", true), (224, "280", false))
  tab = start_night(correction: 150)
  drum(tab, [1500 + late, 1500, 1500, 750])
  finish(tab)
  expect stat(tab, "Points") == points
  expect tab.texts(css(".limit"))
    == if is_explained { [limit_sentence("{late} ms late")] } else { [] }
  tab.click(offer_button)
  expect tab.is_disabled("Timing corrected")
  open_settings(tab)
  expect tab.value("Timing correction") == "200"
}

test "a bolt that isn't clean never calls the taps more than the page can correct" {
  set_time_limit(120s)
  tab = start_night(frame_rate: 2)
  tab.press("escape")
  tab.type("Timing correction", "200")
  tab.click("Resume")
  wait(3500ms)
  play(tab, [1760, 3260, 4760])
  expect stat(tab, "Points") == "210" and timing_words(tab) == [advice]
}

// An offer that has been taken.

test "a summary that has corrected the timing still says so after a practice, and the next doesn't" {
  set_time_limit(120s)
  tab = start_night()
  drum(tab, [1560, 1500, 1500, 750])
  finish(tab)
  tab.click(offer_button)
  screen = tab.screen()
  start_practice(tab, card_button(1), [], 750)
  pause_and(tab, "Skip this bolt")
  tab.click("Back")
  expect tab.is_disabled("Timing corrected") and tab.screen() == screen

  tab.click("Play again")
  drum(tab, [3500 + 1620, 1500, 1500, 750])
  finish(tab)
  expect tab.is_enabled(offer_button)
}

// A tab that's frozen in the background doesn't hear what another one saves.
test "a summary doesn't take the credit for a correction that another tab has made" {
  set_time_limit(120s)
  tab = start_night()
  drum(tab, [1560, 1500, 1500, 750])
  finish(tab)
  tab.store(:local, "preferences", `{"volume":85,"lag":60}`, is_heard: false)
  tab.click(offer_button)
  expect tab.texts(css(".actions button"))
    == ["Play again", "Practice missed bolts", "Listen back", "Copy a link", "Choose a storm"]
}

// Moves the slider in a practice's pause, and comes back to the summary.
fn slide_in_practice(tab: BrowserTab, correction: Int) {
  tab.click("Practice missed bolts")
  tab.click("Start")
  tab.click("Pause")
  tab.type("Timing correction", "{correction}")
  tab.click("Finish")
  tab.click("Back")
}

test "a correction that's been undone is offered again, and isn't called corrected" {
  set_time_limit(120s)
  (correction, buttons) =
    each<(Int, List<Text>)>((0, [offer_button]), (50, []), (60, ["Timing corrected"]))
  tab = start_night(frame_rate: 2)
  play(tab, [1560, 3060, 4560, 5310])
  tab.click(offer_button)
  slide_in_practice(tab, correction)
  expect timing_words(tab) == ["On average 60 ms late"] + buttons
  if correction == 0 { tab.click(offer_button) }
  open_settings(tab)
  expect tab.value("Timing correction") == if correction == 50 { "50" } else { "60" }
}

// The moves are drawn within one night, since a night for each list of them would take minutes.
test "however the correction moves, the summary's button is true of the one that's saved" {
  set_time_limit(120s)
  tab = start_night(frame_rate: 1)
  play(tab, [1560, 3060, 4560, 5310])
  tab.click(offer_button)

  // These are on both sides of where an offer begins, for a drummer who's 60 ms late.
  settings = [-200, 0, 35, 36, 60, 84, 85]
  var correction = 60
  for _ in 0..80 {
    if (correction - 60).abs() >= 25 and Random.below(2) == 0 {
      tab.click(offer_button)
      correction = 60
    } else {
      correction = settings[Random.below(settings.size)]
      if Random.below(2) == 0 {
        slide_in_practice(tab, correction)
      } else {
        tab.store(:local, "preferences", "\{\"volume\":85,\"lag\":{correction}\}")
      }
    }

    expect (tab.stored(:local, "preferences") else "").contains("\"lag\":{correction}")
    expect tab.count(css("button:disabled", text: "Timing corrected"))
      == if correction == 60 { 1 } else { 0 }
    expect tab.count(css("button:enabled", text: offer_button))
      == if (correction - 60).abs() >= 25 { 1 } else { 0 }
  }
}
