// Steps that the page tests share. They play in a shower unless they say otherwise, where a beat is
// 750 ms, play begins after 3.5 seconds, and each turn is 6.
import test_tabs { BrowserTab, becomes_true, css, open_tab, wait }
import ./music { Note }
import ./speaker { Speaker }

// With the real speaker, a test would have to run in Chromium.
pub data Silent {}

pub Silent is Speaker {
  fn wake(self) {}
  fn play(self, _note: Note, _time: F64) {}
  fn hush(self) {}
  fn set_volume(self, _percent: Int) {}
}

// Starts a night, and returns at the first flash.
pub fn start_night() -> BrowserTab {
  tab = open_tab("/")
  tab.set_frame_rate(20)
  tab.click("Play")
  wait(3500ms)
  tab
}

pub fn number_in(tab: BrowserTab, target: Str, attribute: Str) -> F64 {
  tab.attribute(target, attribute)?.to_float() else panic("{target} has no number in {attribute}")
}

// How many rings from the drum each fork is drawn, to two places.
pub fn fork_rings(tab: BrowserTab) -> List<F64> {
  List.filled_by(tab.count(css(".fork")), i => {
    fork = css(":nth-child({i + 1} of .fork)")
    transform = tab.attribute(fork, "transform") else ""
    place = transform
      .replace("translate(", "")
      .replace(")", "")
      .words()
      .list()
      .filter_map(word => word.to_float())
    (place[0].hypot(place[1]) / 100.0).round_to(2)
  })
}

// Presses Space after each of these waits, which are in milliseconds.
pub fn drum(tab: BrowserTab, waits: [Int]) {
  for ms in waits {
    wait(Duration.from_ms(ms))
    tab.press("space")
  }
}

// How far along the staff each of its notes of one kind is, as percentages.
pub fn places(tab: BrowserTab, kind: Str) -> List<F64> {
  List.filled_by(tab.count(css(".staff {kind}")), i => {
    style = tab.attribute(css(".staff :nth-child({i + 1} of {kind})"), "style") else ""
    (left, _) = style.replace("left:", "").trim().cut('%')
    left.to_float() else panic("{kind} has no place in {style}")
  })
}

// Sits out the rest of the night.
pub fn finish(tab: BrowserTab) {
  tab.set_frame_rate(2)
  expect becomes_true(150s, () => tab.count(css(".summary")) == 1)
}
