import test_tabs { BrowserTab, css, open_blank_tab, open_tab, wait }
import ./helpers { Silent, drum, fork_rings, store_last_duet }
import ./speaker { Speaker }

with test_tabs, Speaker = Silent {}

test "each storm has its own tempo, rings and opening" {
  tab = open_tab("/")
  expect tab.texts(css(".storms small"))
    == ["Easy eighths, 80 bpm", "Swung triplets, 67 bpm", "Quick sixteenths, 83 bpm"]
  tab.click("Rolling squall")
  tab.click("Play")
  wait(4100ms)

  // The second fork is at 1100 m, which is 3.3 seconds away.
  drum(tab, [3300])
  expect tab.texts(css(".verdict")) == ["Perfect"]
  expect fork_rings(tab) == [2.0, 3.67, 4.0, 6.0, 7.0]
  expect tab.texts(css(".ring .distance"))[0] == "600 m"
}

test "Space starts a night, and isn't taken for a stroke" {
  tab = open_tab("/")
  tab.press("space")
  wait(100ms)
  expect tab.is_visible("Get ready")
  expect Speaker.play.calls.all(call => call.args.note.voice != :snare)
}

test "a silent demonstration plays behind the title, in the storm that's chosen, over and over" {
  tab = open_tab("/")
  tab.set_frame_rate(4)
  wait(2s)
  expect tab.texts(css(".verdict")) == ["Perfect"] and fork_rings(tab) == [2.0, 4.0, 6.0, 7.0]
  tab.click("Tempest")
  opening = [2.0, 3.5, 4.0, 5.5, 5.75, 7.0]
  expect fork_rings(tab) == opening
  wait(48s)
  expect fork_rings(tab) == opening and Speaker.play.calls.is_empty()
}

fn expect_in_view(tab: BrowserTab, targets: [Str]) {
  panel = tab.bounding_box(css(".title"))
  for box in targets.map(target => tab.bounding_box(target)) {
    expect panel.x <= box.x and box.x + box.width <= panel.x + panel.width
    expect panel.y <= box.y and box.y + box.height <= panel.y + panel.height
  }
}

test "Play, Practice and an invitation stay in view as a phone turns, and as the title scrolls" {
  set_time_limit(120s)
  (address, pinned) =
    each(("/", "Sound and timing"), ("/?duet=shower.7.1500", "Hear the duet you were sent"))
  tab = open_blank_tab()
  tab.resize(390, 750)
  store_last_duet(tab)
  tab.visit(address)
  tab.set_frame_rate(2)
  for (width, height) in [(740, 340), (320, 480), (568, 260), (390, 750)] {
    tab.resize(width, height)
    expect_in_view(tab, ["Play", "Practice", pinned, "Hear your last duet"])
    expect not tab.bounding_box("Hear your last duet").overlaps(tab.bounding_box(css(".pinned")))
    for distance in [1000.0, -1000.0] {
      tab.scroll_by(css(".title"), 0.0, distance)
      expect_in_view(tab, ["Play", "Practice", pinned])
    }
  }
}
