import test_tabs { css, open_tab, wait }
import ./helpers { Silent, drum, fork_rings, front_rings, number_in, start_night }

with test_tabs, Speaker = Silent {}

test "the rings are marked with their counts and distances" {
  tab = start_night()
  expect tab.texts(css(".ring .count")) == ["2", "3", "4", "5", "6", "7"]
  expect tab.texts(css(".ring .distance"))
    == ["500 m", "750 m", "1,000 m", "1,250 m", "1,500 m", "1,750 m"]
}

test "sound crosses one ring in each beat, and lands on the drum when its clap is due" {
  tab = start_night()
  expect fork_rings(tab) == [2.0, 4.0, 6.0, 7.0]
  wait(750ms)
  expect front_rings(tab, ".spark") == [1.0, 3.0, 5.0, 6.0]
  wait(750ms)
  expect front_rings(tab, ".spark") == [0.0, 2.0, 4.0, 5.0]
}

test "the fronts are seen all the way at first, then part of the way, and then not at all" {
  tab = start_night()
  wait(500ms)
  expect tab.count(css(".front")) == tab.count(css(".fork"))
  wait(3s)
  expect tab.count(css(".front")) > 0

  tab.set_frame_rate(4)
  wait(45s)
  expect tab.count(css(".front")) > 0
  wait(2500ms)
  expect tab.count(css(".front")) == 0

  wait(45_500ms)
  expect tab.count(css(".front")) == 0 and tab.count(css(".fork")) > 0
}

// The first bolt's claps come at 1500, 3000, 4500 and 5250 ms.
test "each tap is judged against the clap that it meets" {
  tab = start_night()
  drum(tab, [1510])
  expect tab.texts(css(".verdict")) == ["Perfect"]
  drum(tab, [60])
  expect tab.texts(css(".verdict")) == ["Stray"]
  drum(tab, [1360])
  expect tab.texts(css(".verdict")) == ["Good · early"] and tab.count(css(".verdict.good")) == 1
  drum(tab, [1690])
  expect tab.texts(css(".verdict")) == ["Loose · late"]
  wait(1s)
  expect tab.count(css(".verdict")) == 0
  expect tab.count(css(".fork.met")) == 3 and tab.count(css(".fork.missed")) == 1
}

test "a letter, Enter or a click strikes the drum once" {
  tab = start_night()
  wait(1500ms)
  match each("letter", "enter", "click") {
    "letter" => tab.press("j")
    "enter" => tab.press("enter")
    else => tab.click("Strike the snare")
  }

  expect tab.texts(css(".verdict")) == ["Perfect"]
}

test "M strikes the drum on a French keyboard" {
  expect is_drum_key(KeyEvent { key: "m", code: "Semicolon" })
}

test "a letter of any alphabet strikes the drum wherever its key is, and a command key never does" {
  code = each("KeyA", "Semicolon", "Quote", "Comma", "Slash", "BracketLeft", "Digit2", "")
  for key in ["s", "S", "é", "ö", "ñ", "ě", "б", "ת", "ง", "ि", "𞤢"] {
    expect is_drum_key(KeyEvent { key, code })
    expect not is_drum_key(KeyEvent { key, code, ctrl: true })
  }

  for key in ["Tab", "Enter", "Escape", "Shift", "F5", "ArrowLeft"] {
    expect not is_drum_key(KeyEvent { key, code: key })
  }
}

test "a held key and a browser's shortcut don't strike the drum" {
  tab = start_night()
  wait(1500ms)
  for shortcut in ["ctrl+f", "alt+d", "meta+l"] { tab.press(shortcut) }
  expect tab.count(css(".verdict")) == 0
  key = each("space", "enter")
  tab.key_down(key)
  tab.key_repeat(key)
  expect tab.texts(css(".verdict")) == ["Perfect"]
}

test "a right click doesn't strike the drum" {
  set_time_limit(120s)
  tab = start_night()
  wait(1500ms)
  tab.right_click("Strike the snare")
  expect tab.count(css(".verdict")) == 0
}

test "an answer leaves a mark for each stroke, and comes back as the next bolt" {
  tab = start_night()
  drum(tab, [7500, 375, 1125, 750])
  expect number_in(tab, css(".sweep .wash"), "r") == 500.0
  expect tab.count(css(".mark")) == 4
  expect (tab.attribute(css(":nth-child(2 of .mark)"), "d") else "").contains("A250.0 250.0")
  wait(2300ms)
  expect fork_rings(tab) == [2.0, 2.5, 4.0, 5.0] and tab.count(css(".fork.yours")) == 4
}

test "two forks that make one accent are met by one tap" {
  tab = start_night()
  expect tab.texts(css(".hint")) == ["Strike as each spark lands on your drum."]
  drum(tab, [7500, 60, 1440, 1500])
  wait(2s)
  expect tab.count(css(".front")) == 3 and tab.count(css(".tie")) == 1
  expect tab.texts(css(".hint")) == ["Circled forks are one accent. Strike once."]
  drum(tab, [1000])
  expect fork_rings(tab) == [2.0, 2.02, 4.0, 6.0] and tab.count(css(".fork.met")) == 2
}

test "a phone shows every fork and label, and two fingers can take turns on the drum" {
  set_time_limit(120s)
  tab = open_tab("/")
  tab.resize(360, 700)
  expect not tab.overflows_horizontally(css(".title"))
  tab.set_frame_rate(20)
  tab.click("Play")
  wait(5s)
  tab.finger_down("Strike the snare", 100.0, 400.0)
  wait(1500ms)
  tab.finger_down("Strike the snare", 260.0, 400.0, finger: 2)
  expect tab.texts(css(".total")) == ["200"]
  for box in tab.bounding_boxes(css(".fork .core, .ring text, .prompt p")) {
    expect box.x >= 0.0 and box.x + box.width <= 360.0
  }
}

test "no run of clicks and keys breaks the page" {
  set_time_limit(120s)
  tab = open_tab("/")
  tab.set_frame_rate(10)
  tab.run_random_steps(40)
}
