import test_tabs { css, open_blank_tab, open_tab, wait }
import ./helpers { Silent, drum, heard, places, set_slider, start_night }

with test_tabs, Speaker = Silent {}

test "the volume is kept, and can be changed in a pause" {
  tab = open_tab("/")
  set_slider(tab, "Volume", 30)
  tab.click("Play")
  wait(3500ms)
  expect Speaker.set_volume.calls.last()?.args.percent == 30
  tab.press("escape")
  tab.type("Volume", "0")
  tab.click("Resume")
  expect Speaker.set_volume.calls.last()?.args.percent == 0
}

test "with a correction, a late tap is on time, and its clap waits for it" {
  tab = start_night(correction: 200)
  wait(1700ms)
  expect tab.count(css(".missed")) == 0
  tab.press("space")
  expect tab.texts(css(".verdict")) == ["Perfect"]
}

test "a tap that's dated ahead of the clock doesn't bring back the count-in" {
  tab = start_night(correction: -200)
  drum(tab, [1300])
  expect tab.texts(css(".verdict")) == ["Perfect"] and tab.texts(css(".beat.current")) == ["1"]
  drum(tab, [4600])
  expect tab.texts(css(".prompt h2")) != ["Get ready"] and tab.count(css(".count-in")) == 0
}

test "a correction moves how a tap is judged, and not when it or the thunder is heard" {
  ms = each(-200, 200)
  tab = start_night(correction: ms)
  drum(tab, [1500 + ms])
  wait(4500ms)
  expect tab.texts(css(".total")) == ["100"] and heard(:snare) == [1500 + ms]
  expect heard(:drip)[4..7] == [0, 750, 1500] and heard(:thunder) == [1500, 3000, 4500, 5250]
}

test "a listener's correction doesn't change someone else's recording" {
  tab = start_night(correction: 200)
  tab.click("Pause")
  tab.visit("/?duet=shower.7.1500")
  tab.click("Hear the duet you were sent")
  wait(6700ms)
  expect tab.texts(css(".total")) == ["100"] and places(tab, ".clap.missed") == [50.0]
}

test "saved settings that are damaged or out of range give way to the usual ones" {
  tab = open_blank_tab()
  tab.store(:local, "preferences", each("\{", `{"volume":900,"lag":0}`, `{"volume":50,"lag":9000}`))
  tab.visit("/")
  tab.click("Sound and timing")
  expect tab.value("Volume") == "85" and tab.value("Timing correction") == "0"
}
