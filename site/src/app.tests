import test_tabs { css, open_tab, wait }
import ./helpers { Silent, start_night }

with test_tabs, Speaker = Silent {}

test "a letter, Enter or a click strikes the drum once" {
  tab = start_night()
  wait(1500ms)
  match each("letter", "enter", "click") {
    "letter" => tab.press("j")
    "enter" => tab.press("enter")
    else => tab.click("Strike the snare")
  }

  expect tab.texts(css(".verdict")) == ["Perfect"]
}

test "M strikes the drum on a French keyboard" {
  expect is_drum_key(KeyEvent { key: "m", code: "Semicolon" })
}

test "a letter of any alphabet strikes the drum wherever its key is, and a command key never does" {
  code = each("KeyA", "Semicolon", "Quote", "Comma", "Slash", "BracketLeft", "Digit2", "")
  for key in ["s", "S", "é", "ö", "ñ", "ě", "б", "ת", "ง", "ि", "𞤢"] {
    expect is_drum_key(KeyEvent { key, code })
    expect not is_drum_key(KeyEvent { key, code, ctrl: true })
  }

  for key in ["Tab", "Enter", "Escape", "Shift", "F5", "ArrowLeft"] {
    expect not is_drum_key(KeyEvent { key, code: key })
  }
}

test "a held key and a browser's shortcut don't strike the drum" {
  tab = start_night()
  wait(1500ms)
  for shortcut in ["ctrl+f", "alt+d", "meta+l"] { tab.press(shortcut) }
  expect tab.count(css(".verdict")) == 0
  key = each("space", "enter")
  tab.key_down(key)
  tab.key_repeat(key)
  expect tab.texts(css(".verdict")) == ["Perfect"]
}

test "a right click doesn't strike the drum" {
  set_time_limit(120s)
  tab = start_night()
  wait(1500ms)
  tab.right_click("Strike the snare")
  expect tab.count(css(".verdict")) == 0
}

test "a phone shows every fork and label, and two fingers can take turns on the drum" {
  set_time_limit(120s)
  tab = open_tab("/")
  tab.resize(360, 700)
  expect not tab.overflows_horizontally(css(".title"))
  tab.set_frame_rate(20)
  tab.click("Play")
  wait(5s)
  tab.finger_down("Strike the snare", 100.0, 400.0)
  wait(1500ms)
  tab.finger_down("Strike the snare", 260.0, 400.0, finger: 2)
  expect tab.texts(css(".total")) == ["200"]
  for box in tab.bounding_boxes(css(".fork .core, .ring text, .prompt p")) {
    expect box.x >= 0.0 and box.x + box.width <= 360.0
  }
}

test "no run of clicks and keys breaks the page" {
  set_time_limit(120s)
  tab = open_tab("/")
  tab.set_frame_rate(10)
  tab.run_random_steps(40)
}
