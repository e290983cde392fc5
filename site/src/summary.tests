import test_tabs { BrowserTab, becomes_true, css, open_tab }
import ./helpers { Silent, drum, finish, number_in, places, start_night }
import ./speaker { Speaker }

with test_tabs, Speaker = Silent {}

fn figures(tab: BrowserTab) -> List<Text> { tab.texts(css("dl > div")) }

test "the summary adds up the night, and has a card for each bolt" {
  set_time_limit(120s)
  tab = start_night()
  drum(tab, [1520, 680, 860, 1540, 2900, 750, 750, 4500])
  finish(tab)

  // The taps that met a clap were 20, 60, 100 and 0 ms late.
  early = tab.count(css("li:nth-child(-n+4) .clap"))
  middle = tab.count(css("li:nth-child(-n+8) .clap")) - early
  late = tab.count(css("li:nth-child(n+9) .clap"))
  expect figures(tab) == [
    "Points, a new best 280",
    "In step {280 / (early + 2 * middle + 3 * late)}%",
    "Claps met 4 of {early + middle + late}",
    "Strays 1",
    "On average 45 ms late",
  ]
  expect tab.count(css("li")) == 12
  expect tab.texts(css("li .heading span"))[..2] == ["3 of 4 met · 180", "1 of 3 met · 100"]
  expect tab.texts(css("li small"))[1] == "Your answer, echoed."
  expect tab.count(css("li:nth-child(2) .tip.drummer")) == 3
}

test "a best is kept for its own storm, and a worse night doesn't replace it" {
  set_time_limit(120s)
  tab = start_night()
  drum(tab, [1500, 1500])
  finish(tab)
  tab.click("Play again")
  expect becomes_true(5s, () => tab.count(css(".fork")) == 4)
  drum(tab, [1500])
  finish(tab)
  expect figures(tab)[0] == "Points 100"
  tab.reload()
  expect tab.texts(css(".storms .best")) == ["Best 200"]
  expect tab.has_text("Summer shower", "Best 200")
}

test "a night of silence has a summary, which a late Space doesn't dismiss" {
  set_time_limit(120s)
  tab = start_night()
  finish(tab)
  tab.press("space")
  expect tab.texts(css("h1")) == ["The storm played on"]
  expect figures(tab).size == 4 and figures(tab)[..2] == ["Points 0", "In step 0%"]
  tab.click("Choose a storm")
  expect tab.is_visible("Play") and tab.count(css(".best")) == 0
}

test "each card draws its bolt and its taps to the storm's own scale" {
  tab = open_tab("/?duet=tempest.7.1440.1440")
  tab.click("Hear the duet you were sent")
  tab.click("Pause")
  tab.click("Skip to the end")
  rings = List.filled_by(6, i => {
    tip = css("li:first-child :nth-child({i + 1} of .tip)")
    (number_in(tab, tip, "cx").hypot(number_in(tab, tip, "cy")) / 100.0).round_to(2)
  })

  expect rings == [2.0, 3.5, 4.0, 5.5, 5.75, 7.0]
  expect places(tab, ".tap") == [25.0, 50.0] and places(tab, ".clap.perfect") == [25.0, 50.0]
}

test "nights that are played in three tabs at once keep the best of each storm" {
  set_time_limit(120s)
  tabs = List.filled_by(3, _ => open_tab("/"))
  tabs[2].click("Tempest")
  for tab in tabs {
    tab.set_frame_rate(2)
    tab.click("Play")
  }

  // The tempest's first clap comes 4820 ms after Play, and the shower's at 5000 and 6500.
  drum(tabs[2], [4820])
  drum(tabs[0], [180])
  drum(tabs[1], [60])
  drum(tabs[0], [1440])
  for tab in tabs { finish(tab) }
  tabs[1].click("Choose a storm")
  expect tabs[1].texts(css(".storms .best")) == ["Best 200", "Best 100"]
  expect tabs[1].has_text("Tempest", "Best 100")
}
