import test_tabs { css, open_blank_tab, open_tab, wait }
import ./helpers {
  Silent, drum, finish, fork_rings, heard, link, pause_and, places, skip_through_link, start_night,
  stat, store_last_duet,
}
import ./speaker { Speaker }

with test_tabs, Speaker = Silent {}

test "a friend who opens the link gets the same night, and not its points as their best" {
  set_time_limit(120s)
  tab = start_night()
  drum(tab, [1520, 6355, 375, 2250])
  finish(tab)
  sent = link(tab)
  expect tab.is_visible("Link copied")
  (_, query) = sent.cut('?')

  friend = open_tab("/?{query else ""}", browser: "friend")
  friend.set_frame_rate(4)
  friend.click("Hear the duet you were sent")
  wait(16s)
  expect fork_rings(friend) == [2.5, 3.0, 6.0]
  pause_and(friend, "Skip to the end")
  expect friend.texts(css("li")) == tab.texts(css("li"))
  expect friend.texts(css("dd")) == tab.texts(css("dd"))
  friend.click("Choose a storm")
  expect friend.count(css(".best")) == 0
}

test "a recording that's paused picks up its strokes again" {
  tab = open_tab("/?duet=shower.7.1500.1500")
  tab.set_frame_rate(4)
  tab.click("Hear the duet you were sent")
  wait(5500ms)
  tab.press("escape")
  tab.click("Resume")
  wait(7s)
  expect tab.texts(css(".total")) == ["200"] and tab.count(css(".tap")) == 2
}

// The strokes are at 1500 and 5250 ms in the thunder, and then 7500, 9000 and 10,500 in the answer.
test "after a pause, a recording plays the restarted turn's strokes once, and no earlier ones" {
  tab = open_tab("/?duet=shower.7.1500.3750.2250.1500.1500")
  tab.set_frame_rate(4)
  tab.click("Hear the duet you were sent")
  wait(13s)
  expect heard(:snare) == [1500, 5250, 7500, 9000]
  tab.press("escape")
  skipped = Speaker.play.calls.size
  tab.click("Resume")

  // The count-in goes back over the time of the second stroke.
  for _ in 0..14 {
    wait(250ms)
    expect tab.count(css(".verdict")) == 0
  }

  // These times are from the start of the answer, where the bass comes in.
  wait(5500ms)
  expect heard(:snare, skipped: skipped) == [1500, 3000, 4500]
  expect places(tab, ".note") == [25.0, 50.0, 75.0] and tab.texts(css(".total")) == ["200"]
}

test "a damaged link is explained, and the game can still be played" {
  tab = open_tab("/?duet=shower.7.15x")
  expect tab.has_text(css(".alert"), "damaged") and tab.is_enabled("Play")
}

test "a link is played in its own storm, and skipping ahead plays the rest of its strokes" {
  // The squall's first claps come at 1800, 3300, 3600, 5400 and 6300 ms, and each stroke is 60
  // late.
  tab = skip_through_link("squall.7.1860.1500.300.1800.900")
  expect tab.is_visible("Rolling squall")
  expect tab.texts(css("dt")) == ["Points", "In step", "Claps met", "Strays", "On average"]
  expect stat(tab, "Points") == "350" and stat(tab, "On average") == "60 ms late"

  // That lean is the sender's, so it's no reason to correct the listener's timing.
  expect tab.count(css("button", showing: "Correct")) == 0
  tab.click("Play this storm")
  tab.set_frame_rate(4)
  drum(tab, [4100 + 1800])
  expect fork_rings(tab) == [2.0, 3.67, 4.0, 6.0, 7.0] and tab.texts(css(".total")) == ["100"]
}

test "a link that was cut short on its way is called damaged, and isn't played as another duet" {
  tab = skip_through_link("shower.7.1500.1500.1500")
  query = link(tab).cut('?').1 else ""
  tab.visit("/?{query.first_bytes(query.size - 2)}")
  expect tab.count(css("button", showing: "Hear the duet")) == 0
  expect tab.has_text(css(".alert"), "damaged")
}

// Each bolt gets 416 taps at once, and a stroke in answer, which makes 5,003.
test "a night with too many strokes for a link says so, offers none, and isn't kept" {
  set_time_limit(240s)
  tab = start_night()
  store_last_duet(tab)
  kept = tab.stored(:local, "last-duet")
  tab.set_frame_rate(2)
  for _ in 0..12 {
    wait(2s)
    for _ in 0..416 { tab.press("space") }
    drum(tab, [6000])
    wait(4s)
  }

  finish(tab)
  expect tab.count(css("button", showing: "Copy a link")) == 0
  expect tab.is_disabled("Too long for a link") and tab.is_enabled("Listen back")
  expect tab.stored(:local, "last-duet") == kept
}

test "a friend who opens the link on a small phone sees the button that plays it" {
  set_time_limit(120s)
  tab = open_blank_tab()
  tab.resize(375, 553)
  tab.visit("/?duet=shower.7.1500")
  expect tab.bounding_box("Hear the duet you were sent").y >= tab.bounding_box(css(".title")).y
}

test "at any size of window, Play and what the page says of a link are both in view" {
  set_time_limit(120s)
  (width, height) = each((320, 480), (375, 629), (412, 780), (568, 260), (740, 300), (1280, 400))
  tab = open_blank_tab()
  tab.resize(width, height)
  has_last_duet = each(false, true)
  if has_last_duet { store_last_duet(tab) }
  for (duet, notice) in [("shower.7.1500", "Hear the duet you were sent"), ("x", css(".alert"))] {
    tab.visit("/?duet={duet}")
    expect tab.is_visible("Hear your last duet") == has_last_duet
    top = tab.bounding_box(css(".title")).y
    for box in [tab.bounding_box(notice), tab.bounding_box("Play")] {
      // A panel only scrolls by whole pixels.
      expect top <= box.y and box.y + box.height < F64(height + 1)
    }
  }
}

test "a link with no strokes has the claps that its seed has always given" {
  expect stat(skip_through_link("tempest.7"), "Claps met") == "0 of 72"
}
