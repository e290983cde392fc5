import test_tabs { css, open_blank_tab, open_tab, wait }
import ./helpers {
  Silent, drum, finish, heard, places, set_slider, skip_through, start_night, stat,
}

with test_tabs, Speaker = Silent {}

test "the volume is kept, and can be changed in a pause" {
  tab = open_tab("/")
  set_slider(tab, "Volume", 30)
  tab.click("Play")
  wait(3500ms)
  expect Speaker.set_volume.calls.last()?.args.percent == 30
  tab.press("escape")
  tab.type("Volume", "0")
  tab.click("Resume")
  expect Speaker.set_volume.calls.last()?.args.percent == 0
}

test "with a correction, a late tap is on time, and its clap waits for it" {
  tab = start_night(correction: 200)
  wait(1700ms)
  expect tab.count(css(".missed")) == 0
  tab.press("space")
  expect tab.texts(css(".verdict")) == ["Perfect"]
}

test "a tap that's dated ahead of the clock doesn't bring back the count-in" {
  tab = start_night(correction: -200)
  drum(tab, [1300])
  expect tab.texts(css(".verdict")) == ["Perfect"] and tab.texts(css(".beat.current")) == ["1"]
  drum(tab, [4600])
  expect tab.texts(css(".prompt h2")) != ["Get ready"] and tab.count(css(".count-in")) == 0
}

test "the summary offers to correct a steady lean, once" {
  set_time_limit(120s)
  tab = start_night()
  drum(tab, [1560, 1500, 1500, 750])
  finish(tab)
  tab.click("Correct for my timing")
  expect tab.is_disabled("Timing corrected")
  tab.click("Choose a storm")
  tab.click("Sound and timing")
  expect tab.texts(css(".correction")) == ["Your taps count as 60 ms earlier than they arrive."]
}

test "a correction moves how a tap is judged, and not when it or the thunder is heard" {
  ms = each(-200, 200)
  tab = start_night(correction: ms)
  drum(tab, [1500 + ms])
  wait(4500ms)
  expect tab.texts(css(".total")) == ["100"] and heard(:snare) == [1500 + ms]
  expect heard(:drip)[4..7] == [0, 750, 1500] and heard(:thunder) == [1500, 3000, 4500, 5250]
}

test "a listener's correction doesn't change someone else's recording" {
  tab = start_night(correction: 200)
  tab.click("Pause")
  tab.visit("/?duet=shower.7.1500")
  tab.click("Hear the duet you were sent")
  wait(6700ms)
  expect tab.texts(css(".total")) == ["100"] and places(tab, ".clap.missed") == [50.0]
}

test "an early lean is added to the correction that's already there, up to its limit" {
  set_time_limit(120s)
  (ms, corrected) = each((-30, 90), (-180, 200))
  tab = start_night(correction: ms)
  drum(tab, [1440 + ms, 1500, 1500, 750])
  finish(tab)
  expect stat(tab, "On average") == "60 ms early"
  tab.click("Correct for my timing")
  tab.click("Choose a storm")
  tab.click("Sound and timing")
  expect tab.texts(css(".correction"))
    == ["Your taps count as {corrected} ms later than they arrive."]
}

test "saved settings that are damaged or out of range give way to the usual ones" {
  tab = open_blank_tab()
  tab.store(:local, "preferences", each("\{", `{"volume":900,"lag":0}`, `{"volume":50,"lag":9000}`))
  tab.visit("/")
  tab.click("Sound and timing")
  expect tab.value("Volume") == "85" and tab.value("Timing correction") == "0"
}

test "a correction that was made in a pause isn't made again by the summary" {
  set_time_limit(120s)
  tab = start_night()
  drum(tab, [1560, 1500, 1500, 750])
  wait(2s)
  tab.press("escape")
  tab.type("Timing correction", "60")
  tab.click("Resume")
  finish(tab)
  expect stat(tab, "On average") == "60 ms late"
  expect tab.count(css("button", showing: "Correct")) == 0
}

// The drummer is `late` for each clap of two bolts. The slider is at `first` for one, at `second`
// for the other, and another tab may move it to `third` before the summary's offer is taken.
test "the summary's correction is just how late the taps arrived, whatever the slider was at" {
  set_time_limit(120s)
  (late, first, second, third) = each(
    (60, 0, 0, 0),
    (60, 0, 0, 60),
    (60, 0, 30, 30),
    (90, 0, 150, 150),
    (-80, 40, -20, 100),
    (0, 0, 0, 100),
  )
  tab = start_night(correction: first)
  drum(tab, [1500 + late, 1500, 1500, 750])

  // This answer is judged to be right on beats 2, 3 and 4, so the next bolt's claps are too.
  drum(tab, [2250 - late + first, 750, 750])
  wait(3500ms)
  tab.press("escape")
  tab.type("Timing correction", "{second}")
  tab.click("Resume")
  drum(tab, [3500 + 1500 + late, 750, 750])
  finish(tab)
  expect stat(tab, "Claps met").starts_with("7 of")

  tab.store(:local, "preferences", "\{\"volume\":85,\"lag\":{third}\}")
  expect tab.count(css("button", showing: "Correct")) == if third == late { 0 } else { 1 }
  if third != late { tab.click("Correct for my timing") }
  tab.click("Choose a storm")
  tab.click("Sound and timing")
  expect tab.value("Timing correction") == "{late}"
}

fn limit_sentence(lean: Str) -> Text {
  "Your taps arrived {lean} on average, which is more than the page can correct: its limit is 200 ms."
}

test "a correction that's already at its limit isn't offered again, and the summary says why" {
  set_time_limit(120s)
  (limit, first_tap, side) = each((200, 1760, "late"), (-200, 1240, "early"))
  tab = start_night(correction: limit)
  drum(tab, [first_tap, 1500, 1500, 750])
  finish(tab)
  expect stat(tab, "Points") == "280" and stat(tab, "On average") == "60 ms {side}"
  expect tab.texts(css(".actions button"))
    == ["Play again", "Practice missed bolts", "Listen back", "Copy a link", "Choose a storm"]
  expect tab.texts(css(".limit")) == [limit_sentence("260 ms {side}")]

  skip_through(tab, "Listen back")
  expect tab.count(css(".limit")) == 0
}

test "taps that are beyond the limit are corrected up to it, and from 25 ms beyond, it's explained" {
  set_time_limit(120s)
  (late, points, is_explained) = each((260, "160", true), (225, "280", true), (224, "280", false))
  tab = start_night(correction: 150)
  drum(tab, [1500 + late, 1500, 1500, 750])
  finish(tab)
  expect stat(tab, "Points") == points
  expect tab.texts(css(".limit"))
    == if is_explained { [limit_sentence("{late} ms late")] } else { [] }
  tab.click("Correct for my timing")
  expect tab.is_disabled("Timing corrected")
  tab.click("Choose a storm")
  tab.click("Sound and timing")
  expect tab.value("Timing correction") == "200"
}

// A tab that's frozen in the background doesn't hear what another one saves.
test "a summary doesn't take the credit for a correction that another tab has made" {
  set_time_limit(120s)
  tab = start_night()
  drum(tab, [1560, 1500, 1500, 750])
  finish(tab)
  tab.store(:local, "preferences", `{"volume":85,"lag":60}`, is_heard: false)
  tab.click("Correct for my timing")
  expect tab.texts(css(".actions button"))
    == ["Play again", "Practice missed bolts", "Listen back", "Copy a link", "Choose a storm"]
}
