import test_tabs { css, role, wait }
import ./helpers { drum, start_night }

// The other page tests have a silent speaker. This one runs in Chromium, with its real Web Audio.
test "a round plays through the browser's own sound" with test_tabs {
  set_time_limit(120s)
  tab = start_night()
  drum(tab, [1500])
  wait(2s)
  expect tab.texts(css(".total")) == ["100"] and not tab.is_visible(role(:alert))
}
