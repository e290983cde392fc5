import test_tabs { css, open_tab, role, wait }
import ./helpers { Silent, drum, pause_and, places, prompt, start_night, stat, storms }
import ./speaker { Speaker }

with test_tabs, Speaker = Silent {}

test "four beats count the drummer in, and taps during them cost nothing" {
  tab = open_tab("/")
  tab.click("Play")
  wait(500ms)
  for count in ["4", "3", "2", "1"] {
    drum(tab, [375])
    expect tab.texts(css(".count-in")) == [count] and tab.count(css(".fork")) == 0
    wait(375ms)
  }

  drum(tab, [1500])
  expect tab.count(css(".count-in")) == 0 and tab.texts(css(".total")) == ["100"]
}

test "the count-in keeps its own storm's time" {
  storm = each(storms)
  tab = open_tab("/")
  tab.set_frame_rate(4)
  tab.click(storm.title)
  tab.click("Play")
  wait(500ms)
  for count in ["4", "3", "2", "1"] {
    expect tab.texts(css(".count-in")) == [count]
    wait(Duration.from_ms(storm.beat - 1))
    expect tab.texts(css(".count-in")) == [count]
    wait(1ms)
  }

  expect tab.count(css(".count-in")) == 0 and tab.count(css(".fork")) == storm.opening.size
}

test "the staff and the points follow the taps" {
  tab = start_night()
  expect places(tab, ".clap") == [25.0, 50.0, 75.0, 87.5]
  drum(tab, [1500, 600, 960])
  expect places(tab, ".tap") == [25.0, 35.0, 51.0] and places(tab, ".tap.stray") == [35.0]
  expect tab.texts(css(".total")) == ["140"]
  wait(1740ms)
  expect places(tab, ".clap.perfect") == [25.0] and places(tab, ".clap.good") == [50.0]
  expect places(tab, ".clap.missed") == [75.0] and places(tab, ".clap.coming") == [87.5]
  expect places(tab, ".playhead") == [80.0] and tab.texts(css(".beat.current")) == ["6"]
}

test "the prompt follows the turns, and points carry over to the next bolt" {
  tab = start_night()
  expect tab.texts(role(:status)) == ["Meet the thunder The storm’s opening phrase."]
  drum(tab, [1500, 6000, 750, 1500])
  expect tab.texts(css(".prompt h2")) == ["Your turn"]
  expect places(tab, ".note") == [25.0, 37.5, 62.5] and tab.texts(css(".total")) == ["100"]
  drum(tab, [3750])
  expect tab.texts(role(:status)) == ["Meet the thunder Your answer, echoed."]
  expect tab.is_visible("Bolt 2 of 12") and tab.texts(css(".total")) == ["200"]
}

test "once the fronts fade, the staff doesn't give the claps away" {
  tab = start_night(frame_rate: 4)
  wait(49s)
  expect tab.is_visible("Into the rain") and tab.is_visible("Points ×2")
  expect tab.count(css(".clap")) == 0
  wait(4800ms)
  expect tab.count(css(".clap.missed")) == tab.count(css(".fork"))
}

test "the hint shows in each of the storm's turns and its count-in, and at no other time" {
  set_time_limit(120s)
  tab = start_night(frame_rate: 4)
  for turn in 0..23 {
    hints = if turn % 2 == 0 { 1 } else { 0 }
    expect tab.count(css(".hint")) == hints
    tab.press("escape")
    tab.click("Resume")
    wait(1s)
    expect tab.is_visible("Get ready") and tab.count(css(".hint")) == hints
    wait(2500ms + 5999ms)
    expect tab.count(css(".hint")) == hints
    wait(1ms)
  }

  expect tab.is_visible("That was the last bolt.") and tab.count(css(".hint")) == 0
}

test "the first answer's prompt names its beats, and fits a phone without moving the staff" {
  set_time_limit(120s)
  (width, height) = each((320, 480), (390, 700), (740, 340))
  tab = open_tab("/")
  tab.resize(width, height)
  tab.set_frame_rate(2)
  tab.click("Play")
  staff = tab.bounding_box(css(".staff"))
  wait(10s)
  expect tab.texts(role(:status))
    == ["Your turn Play any rhythm from beat 2 to beat 7. It becomes the next bolt."]
  words = tab.bounding_box(css(".prompt p"))
  expect words.x >= 0.0 and words.x + words.width <= F64(width)
  expect tab.bounding_box(css(".staff")) == staff
}

test "a recording's prompt says whose turn it is, with no hint and no drum to press" {
  tab = open_tab("/?duet=shower.7.1500.1500.1500.750")
  tab.set_frame_rate(4)
  tab.click("Hear the duet you were sent")
  for words in ["The storm calls", "The drummer answers"] {
    wait(6s)
    expect prompt(tab) == "{words} This is a recording."
    expect tab.count(css(".hint")) == 0 and not tab.is_visible("Strike the snare")
  }

  pause_and(tab, "Skip to the end")
  expect stat(tab, "Points") == "400" and stat(tab, "Strays") == "0"
  expect stat(tab, "On average") == "On time"
}
