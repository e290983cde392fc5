import test_tabs { BrowserTab, css, open_blank_tab, open_tab, wait }
import ./helpers {
  Silent, drum, figures, finish, fork_rings, heard, link, pause_and, skip_through, start_night,
  stat, store_last_duet,
}
import ./speaker { Speaker }

with test_tabs, Speaker = Silent {}

const offer = "Hear your last duet"

// The summary's storm, its figures and its cards.
fn results(tab: BrowserTab) -> List<Text> { tab.texts(css(".summary :is(header, dd, li)")) }

test "after a reload, the last duet plays in its own storm, to the same summary and link" {
  set_time_limit(120s)
  tab = open_tab("/")
  expect not tab.is_visible(offer)
  tab.set_frame_rate(4)
  tab.click("Play")
  drum(tab, [3500 + 1500, 1500, 1500, 750])
  wait(136s)
  (played, sent, claps) = (results(tab), link(tab), heard(:thunder))

  tab.reload()
  tab.set_frame_rate(4)
  tab.click("Tempest")
  skipped = Speaker.play.calls.size
  tab.click(offer)
  drum(tab, [5500])
  expect tab.is_visible("This is a recording.") and fork_rings(tab) == [2.0, 4.0, 6.0, 7.0]
  wait(139s)
  expect heard(:snare, skipped: skipped) == [1500, 3000, 4500, 5250]
  expect heard(:thunder, skipped: skipped) == claps
  expect stat(tab, "Points") == "400" and results(tab) == played and link(tab) == sent
}

test "only another night that's finished, with a stroke that counted, replaces the last duet" {
  set_time_limit(240s)
  tab = start_night()
  drum(tab, [1500, 1500, 1500, 750])
  finish(tab)
  kept = link(tab)

  // Two bolts of a new night, and then the whole demonstration.
  tab.click("Play again")
  drum(tab, [3500 + 1500, 6000, 6000, 6000])
  pause_and(tab, "Go inside")
  wait(50s)

  tab.visit("/?duet=squall.7.1800.1500")
  tab.click("Hear the duet you were sent")
  tab.set_frame_rate(2)
  wait(30s)
  finish(tab)

  // A night of silence, and one whose only stroke comes too soon to count.
  for waits in [List<Int>(), [3500 + 1199]] {
    tab.visit("/")
    tab.click("Play")
    drum(tab, waits)
    finish(tab)
  }

  tab.click("Choose a storm")
  skip_through(tab, offer)
  expect stat(tab, "Points") == "400" and link(tab) == kept

  // The last bolt's turn is over at 138 seconds.
  tab.click("Play this storm")
  drum(tab, [3500 + 1500])
  wait(136_501ms)
  tab.press("escape")
  tab.close()
  next = open_tab("/")
  expect next.texts(css(".best")) == ["Best 400"]
  skip_through(next, offer)
  expect stat(next, "Points") == "100"
}

test "a night with just a stray, or just a stroke in an answer, is kept though it scored nothing" {
  set_time_limit(120s)
  at = each(2200, 7500)
  tab = start_night()
  drum(tab, [at])
  finish(tab)
  tab.click("Choose a storm")
  skip_through(tab, offer)
  expect stat(tab, "Points") == "0" and link(tab).ends_with(".{at}")
}

test "a night with pauses and corrections plays back as it was scored, under any correction" {
  set_time_limit(120s)
  tab = start_night()
  drum(tab, [1500, 700])
  tab.press("escape")
  tab.type("Timing correction", "200")
  tab.click("Resume")
  drum(tab, [3500 + 1760, 1440, 4500])
  tab.press("escape")
  tab.type("Timing correction", "-100")
  tab.click("Resume")

  // The answer is judged to be on beat 3, and that's where the next bolt is met.
  drum(tab, [3500 + 2150, 6000])
  finish(tab)
  (played, sent) = (results(tab), link(tab))
  tab.reload()
  skip_through(tab, offer)
  expect stat(tab, "Points") == "270" and results(tab) == played and link(tab) == sent
}

test "listening to the last duet never makes it a best" {
  tab = open_blank_tab()
  store_last_duet(tab)
  tab.visit("/")
  skip_through(tab, offer)
  expect figures(tab).has("Points 40")
  tab.click("Choose a storm")
  expect tab.count(css(".best")) == 0
}

test "a saved duet that can't be read isn't offered, and harms no best or setting" {
  tab = open_blank_tab()
  tab.store(:local, "bests", `{"by_weather":{"shower":400}}`)
  tab.store(:local, "preferences", `{"volume":30,"lag":60}`)
  nonsense = each(
    "nonsense",
    "",
    "null",
    `{}`,
    `{"written":7}`,
    `{"written":"nonsense"}`,
    `{"written":"b032ebd9_squall.7.1500.376"}`,
  )
  tab.store(:local, "last-duet", nonsense)
  tab.visit("/")
  expect not tab.is_visible(offer) and tab.texts(css(".best")) == ["Best 400"]
  tab.click("Sound and timing")
  expect tab.value("Volume") == "30" and tab.value("Timing correction") == "60"
}

test "of two tabs that play at once, the later to finish is kept, whatever the other listens to" {
  set_time_limit(120s)
  (in_shower, in_tempest, idle) = (open_tab("/"), open_tab("/"), open_tab("/"))
  idle.store(:local, "last-duet", "nonsense")
  for tab in [in_shower, in_tempest, idle] { tab.set_frame_rate(2) }
  in_tempest.click("Tempest")
  for tab in [in_shower, in_tempest] { tab.click("Play") }
  drum(in_tempest, [4820])
  drum(in_shower, [240])
  finish(in_tempest)
  expect idle.is_visible(offer)
  finish(in_shower)
  skip_through(in_tempest, "Listen back")
  skip_through(idle, offer)
  expect stat(idle, "Points") == "70" and results(idle) == results(in_shower)
}

test "if storage is full, the night still ends, and the duet before it isn't lost" {
  set_time_limit(120s)
  tab = start_night()
  store_last_duet(tab)
  tab.set_storage_full(true)
  drum(tab, [1500, 1500, 1500, 750])
  finish(tab)
  expect stat(tab, "Points") == "400" and tab.has_text(css("body"), "couldn't be saved")
  tab.reload()
  skip_through(tab, offer)
  expect stat(tab, "Points") == "40"
}
