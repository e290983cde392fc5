import test_tabs { css, open_tab, role, wait }
import ./helpers {
  Silent, WayToPause, drum, fork_rings, heard, pause_and, pause_by, places, practice_storm, report,
  start_night, stat,
}
import ./speaker { Speaker }

with test_tabs, Speaker = Silent {}

test "Escape, the button, hiding the tab and leaving the window each stop the storm and its sound" {
  tab = start_night()
  wait(1s)
  pause_by(tab, each(WayToPause.all))
  notes = Speaker.play.calls.size
  wait(60s)
  tab.show()
  expect tab.is_visible(role(:dialog)) and tab.is_visible("Bolt 1 of 12")
  expect Speaker.hush.calls.size == 1 and Speaker.play.calls.size == notes
}

test "after a pause, the same bolt strikes again, and its points aren't counted twice" {
  tab = start_night()
  drum(tab, [1500])
  tab.press("escape")
  tab.press("j")
  tab.click("Resume")
  expect tab.is_visible("Get ready") and tab.texts(css(".total")) == ["0"]
  expect tab.is_focused("Strike the snare")
  drum(tab, [5000])
  expect fork_rings(tab) == [2.0, 4.0, 6.0, 7.0] and tab.texts(css(".total")) == ["100"]
}

test "after a pause, the bolt's claps are all heard again, at their times from the new flash" {
  tab = start_night()
  wait(3200ms)
  tab.press("escape")
  wait(10s)
  skipped = Speaker.play.calls.size
  tab.click("Resume")
  wait(9500ms)
  expect heard(:thunder, skipped: skipped) == [1500, 3000, 4500, 5250]
}

test "leaving the window pauses the night every time, and the title never" {
  tab = open_tab("/")
  tab.set_frame_rate(4)
  tab.hide()
  tab.show()
  expect not tab.is_visible(role(:dialog))
  tab.click("Play")
  for _ in 0..2 {
    wait(1s)
    tab.hide()
    tab.show()
    expect tab.is_visible(role(:dialog))
    tab.click("Resume")
  }
}

test "a pause in an answer starts the answer again, and keeps the points" {
  tab = start_night()
  drum(tab, [1500, 6000])
  tab.press("escape")
  tab.press("escape")
  drum(tab, [2000, 4500])
  expect places(tab, ".note") == [50.0] and tab.texts(css(".total")) == ["100"]
}

test "going inside ends the night, and the next one starts afresh" {
  tab = start_night()
  drum(tab, [1500])
  pause_and(tab, "Go inside")
  tab.click("Play")
  expect tab.texts(css(".total")) == ["0"] and tab.count(css(".verdict")) == 0
}

test "holding Escape down pauses the night, and leaves it paused" {
  tab = start_night()
  tab.key_down("escape")
  for _ in 0..3 {
    expect tab.is_visible(role(:dialog))
    tab.key_repeat("escape")
  }
}

// The last bolt's turn is over 138 seconds after the first flash, and the night 2.25 after that.
test "Escape after the last bolt shows the summary, and doesn't offer to leave without it" {
  set_time_limit(120s)
  tab = start_night()
  drum(tab, [1500, 1500])
  tab.set_frame_rate(2)
  wait(136s)
  expect tab.is_visible("That was the last bolt.")
  tab.press("escape")
  expect tab.count(role(:dialog)) == 0 and stat(tab, "Points") == "200"
}

test "however a night is left, its points are a best just when all twelve bolts were played" {
  set_time_limit(120s)
  tab = start_night()
  drum(tab, [1500, 1500])
  tab.set_frame_rate(2)
  (ms, bests) = each((137_999, 0), (138_500, 1), (140_000, 1))
  wait(Duration.from_ms(ms - 3000))
  pause_by(tab, each(WayToPause.all))
  expect Speaker.hush.calls.size == 1
  tab.close()
  expect open_tab("/").count(css(".best", text: "Best 200")) == bests
}

test "a paused night still shows its bolt and its tap, and a paused practice shows neither" {
  is_night = each(true, false)
  tab = if is_night { start_night() } else { practice_storm() }
  drum(tab, [1500])
  wait(500ms)
  tab.click("Pause")
  expect [".fork", ".fork.met", ".staff .tap"].map(part => tab.count(css(part)))
    == if is_night { [4, 1, 1] } else { [0, 0, 0] }
}

test "hiding the tab doesn't pause a practice's choices or its report, and Back keeps the storm" {
  paused = role(:dialog, "Paused")
  tab = open_tab("/")
  for button in ["Tempest", "Practice"] { tab.click(button) }
  tab.hide()
  tab.show()
  expect tab.is_visible(role(:dialog, "Choose how to practice")) and not tab.is_visible(paused)

  for button in ["Start", "Pause"] { tab.click(button) }
  expect tab.is_visible(paused)
  tab.click("Finish")
  tab.hide()
  tab.show()
  expect report(tab).size == 6 and not tab.is_visible(paused)

  tab.click("Back")
  expect tab.texts(css(".storms [aria-pressed=true] b")) == ["Tempest"]
  expect tab.texts(css(".ring .distance"))
    == ["480 m", "720 m", "960 m", "1,200 m", "1,440 m", "1,680 m"]
}
