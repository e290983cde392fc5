import test_tabs { becomes_true, css, open_tab }
import ./helpers { Silent, drum, figures, finish, start_night }
import ./speaker { Speaker }

with test_tabs, Speaker = Silent {}

test "a best is kept for its own storm, and a worse night doesn't replace it" {
  set_time_limit(120s)
  tab = start_night()
  drum(tab, [1500, 1500])
  finish(tab)
  tab.click("Play again")
  expect becomes_true(5s, () => tab.count(css(".fork")) == 4)
  drum(tab, [1500])
  finish(tab)
  expect figures(tab).has("Points 100")
  tab.reload()
  expect tab.texts(css(".storms .best")) == ["Best 200"]
  expect tab.has_text("Summer shower", "Best 200")
}

test "nights that are played in three tabs at once keep the best of each storm" {
  set_time_limit(120s)
  tabs = List.filled_by(3, _ => open_tab("/"))
  tabs[2].click("Tempest")
  for tab in tabs {
    tab.set_frame_rate(2)
    tab.click("Play")
  }

  // The tempest's first clap comes 4820 ms after Play, and the shower's at 5000 and 6500.
  drum(tabs[2], [4820])
  drum(tabs[0], [180])
  drum(tabs[1], [60])
  drum(tabs[0], [1440])
  for tab in tabs { finish(tab) }
  tabs[1].click("Choose a storm")
  expect tabs[1].texts(css(".storms .best")) == ["Best 200", "Best 100"]
  expect tabs[1].has_text("Tempest", "Best 100")
}
