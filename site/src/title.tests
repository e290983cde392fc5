import test_tabs { css, open_tab, wait }
import ./helpers { Silent, drum, fork_rings }
import ./speaker { Speaker }

with test_tabs, Speaker = Silent {}

test "each storm has its own tempo, rings and opening" {
  tab = open_tab("/")
  expect tab.texts(css(".storms small"))
    == ["Easy eighths, 80 bpm", "Swung triplets, 67 bpm", "Quick sixteenths, 83 bpm"]
  tab.click("Rolling squall")
  tab.click("Play")
  wait(4100ms)

  // The second fork is at 1100 m, which is 3.3 seconds away.
  drum(tab, [3300])
  expect tab.texts(css(".verdict")) == ["Perfect"]
  expect fork_rings(tab) == [2.0, 3.67, 4.0, 6.0, 7.0]
  expect tab.texts(css(".ring .distance"))[0] == "600 m"
}

test "Space starts a night, and isn't taken for a stroke" {
  tab = open_tab("/")
  tab.press("space")
  wait(100ms)
  expect tab.is_visible("Get ready")
  expect Speaker.play.calls.all(call => call.args.note.voice != :snare)
}

test "a silent demonstration plays behind the title, in the storm that's chosen, over and over" {
  tab = open_tab("/")
  tab.set_frame_rate(4)
  wait(2s)
  expect tab.texts(css(".verdict")) == ["Perfect"] and fork_rings(tab) == [2.0, 4.0, 6.0, 7.0]
  tab.click("Tempest")
  opening = [2.0, 3.5, 4.0, 5.5, 5.75, 7.0]
  expect fork_rings(tab) == opening
  wait(48s)
  expect fork_rings(tab) == opening and Speaker.play.calls.is_empty()
}
