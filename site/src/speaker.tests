import test_tabs { css, role, wait }
import ./helpers { drum, practice_storm, start_night }

// The other page tests have a silent speaker. This one runs in Chromium, with its real Web Audio.
test "a round plays through the browser's own sound" with test_tabs {
  set_time_limit(120s)
  tab = start_night()
  drum(tab, [1500])
  wait(2s)
  expect tab.texts(css(".total")) == ["100"] and not tab.is_visible(role(:alert))
}

// This needs the real speaker too. A reload pauses, and in Chromium a page that's unloading can't
// call a test's own speaker.
test "no run of clicks and keys breaks a practice, and nor does a reload" with test_tabs {
  set_time_limit(120s)
  tab = practice_storm()
  tab.click("Pause")
  tab.run_random_steps(40)
  tab.reload()
  for button in ["Practice", "Start"] { tab.click(button) }
  wait(1s)
  tab.reload()
  expect tab.is_visible("Play") and not tab.is_visible(role(:alert))
}
