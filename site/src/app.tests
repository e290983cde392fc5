import test_tabs { css, wait }
import ./helpers { fork_rings, number_in, start_night }

with test_tabs

test "the rings are marked with their counts and distances" {
  tab = start_night()
  expect tab.texts(css(".ring .count")) == ["2", "3", "4", "5", "6", "7"]
  expect tab.texts(css(".ring .distance"))
    == ["500 m", "750 m", "1,000 m", "1,250 m", "1,500 m", "1,750 m"]
}

test "sound crosses one ring in each beat" {
  tab = start_night()
  expect fork_rings(tab) == [2.0, 4.0, 6.0, 7.0]
  wait(750ms)
  spark = css(":nth-child(1 of .front) > .spark")
  left = number_in(tab, spark, "cx").hypot(number_in(tab, spark, "cy")) / 100.0
  expect left.is_near(1.0, 0.01)
}

test "the fronts are seen all the way at first, then part of the way, and then not at all" {
  tab = start_night()
  wait(500ms)
  expect tab.count(css(".front")) == tab.count(css(".fork"))
  wait(3s)
  expect tab.count(css(".front")) > 0

  tab.set_frame_rate(4)
  wait(45s)
  expect tab.count(css(".front")) > 0
  wait(2500ms)
  expect tab.count(css(".front")) == 0

  wait(45_500ms)
  expect tab.count(css(".front")) == 0 and tab.count(css(".fork")) > 0
}
