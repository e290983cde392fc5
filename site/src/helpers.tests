// Steps that the page tests share. They play in a shower unless they say otherwise, where a beat is
// 750 ms, play begins after 3.5 seconds, and each turn is 6.
import test_tabs { BrowserTab, becomes_true, css, open_tab, wait }
import ./bolt { Bolt, Fork }
import ./meeting { Meeting }
import ./music { Note }
import ./round { Round, RoundIndex }
import ./speaker { Speaker }
import ./synth { Voice }

// With the real speaker, a test would have to run in Chromium.
pub data Silent {}

pub Silent is Speaker {
  fn wake(self) {}
  fn play(self, _note: Note, _time: F64) {}
  fn hush(self) {}
  fn set_volume(self, _percent: Int) {}
}

// What a storm should be like, worked out by hand. `opening` has its first bolt's distances.
pub data Storm { title: Text, beat: Int, ring_meters: Int, opening: List<Int> }

pub const shower = Storm {
  title: "Summer shower",
  beat: 750,
  ring_meters: 250,
  opening: [500, 1000, 1500, 1750],
}

pub const squall = Storm {
  title: "Rolling squall",
  beat: 900,
  ring_meters: 300,
  opening: [600, 1100, 1200, 1800, 2100],
}

pub const tempest = Storm {
  title: "Tempest",
  beat: 720,
  ring_meters: 240,
  opening: [480, 840, 960, 1320, 1380, 1680],
}

pub const storms: List<Storm> = [shower, squall, tempest]

// Sets a slider from the title, and reloads the page to show that it's kept.
pub fn set_slider(tab: BrowserTab, slider: Str, value: Int) {
  tab.click("Sound and timing")
  tab.type(slider, "{value}")
  tab.click("Done")
  tab.reload()
}

fn open_title(storm: Storm, correction: Int?) -> BrowserTab {
  tab = open_tab("/")
  if correction is some(ms) { set_slider(tab, "Timing correction", ms) }
  tab.click(storm.title)
  tab
}

fn wait_for_flash(beat: Int) { wait(Duration.from_ms(500 + 4 * beat)) }

// Starts a night, and returns at the first flash.
pub fn start_night(
  storm: Storm = shower,
  correction: Int? = none,
  frame_rate: Int = 20,
) -> BrowserTab {
  tab = open_title(storm, correction)
  tab.set_frame_rate(frame_rate)
  tab.click("Play")
  wait_for_flash(storm.beat)
  tab
}

// When each note of this voice was to be heard, in milliseconds since the first flash. The bass
// plays its first note with that flash. `skipped` leaves out an earlier night's notes.
pub fn heard(voice: Voice, skipped: Size = 0) -> List<Int> {
  notes = Speaker.play.calls[skipped..].map(call => (call.args.note.voice, call.args.time))
  (_, flash) = notes.first_where(note => note.0 == :bass) else panic("there was no flash")
  notes.filter(note => note.0 == voice).map(note => (note.1 - flash).round().to_int_clamped())
}

pub fn number_in(tab: BrowserTab, target: Str, attribute: Str) -> F64 {
  tab.attribute(target, attribute)?.to_float() else panic("{target} has no number in {attribute}")
}

// How many rings from the drum each fork is drawn, to two places.
pub fn fork_rings(tab: BrowserTab) -> List<F64> {
  List.filled_by(tab.count(css(".fork")), i => {
    fork = css(":nth-child({i + 1} of .fork)")
    transform = tab.attribute(fork, "transform") else ""
    place = transform
      .replace("translate(", "")
      .replace(")", "")
      .words()
      .list()
      .filter_map(word => word.to_float())
    (place[0].hypot(place[1]) / 100.0).round_to(2)
  })
}

// How far each of a front's parts is from the drum, in rings.
pub fn front_rings(tab: BrowserTab, part: Str) -> List<F64> {
  List.filled_by(tab.count(css(part)), i => {
    circle = css(":nth-child({i + 1} of .front) > {part}")
    (number_in(tab, circle, "cx").hypot(number_in(tab, circle, "cy")) / 100.0).round_to(2)
  })
}

// Presses Space after each of these waits, which are in milliseconds.
pub fn drum(tab: BrowserTab, waits: [Int]) {
  for ms in waits {
    wait(Duration.from_ms(ms))
    tab.press("space")
  }
}

// How far along the staff each of its notes of one kind is, as percentages.
pub fn places(tab: BrowserTab, kind: Str) -> List<F64> {
  List.filled_by(tab.count(css(".staff {kind}")), i => {
    style = tab.attribute(css(".staff :nth-child({i + 1} of {kind})"), "style") else ""
    (left, _) = style.replace("left:", "").trim().cut('%')
    left.to_float() else panic("{kind} has no place in {style}")
  })
}

// Sits out the rest of the night. The longest is a squall's, at 168 seconds.
pub fn finish(tab: BrowserTab) {
  tab.set_frame_rate(2)
  expect becomes_true(175s, () => tab.count(css(".summary")) == 1)
}

// It's a squall with a stray and a good tap, for 40 points.
pub fn store_last_duet(tab: BrowserTab) {
  tab.store(:local, "last-duet", `{"written":"b032ebd9_squall.7.1500.375"}`)
}

// The waits between taps that meet a shower's opening at full speed, from its flash.
pub const clean_opening = [1500, 1500, 1500, 750]

// Opens the choices with this button, makes these, and returns at the first flash.
pub fn start_practice(tab: BrowserTab, button: Str, choices: [Str], beat: Int) {
  tab.set_frame_rate(4)
  tab.click(button)
  for choice in choices { tab.click(choice) }
  tab.click("Start")
  wait_for_flash(beat)
}

// A speed's button, and how long its beat is as a percentage of the usual one.
pub data Pace { title: Text, percent: Int }

pub const quarter_faster = Pace { title: "A quarter faster", percent: 80 }
pub const full_speed = Pace { title: "Full speed", percent: 100 }
pub const two_thirds = Pace { title: "Two thirds", percent: 150 }
pub const half_speed = Pace { title: "Half speed", percent: 200 }

// Practices a storm from the title, and returns at the first flash. Without a pace, the choices are
// left as they are in a new browser.
pub fn practice_storm(
  storm: Storm = shower,
  pace: Pace? = none,
  correction: Int? = none,
) -> BrowserTab {
  tab = open_title(storm, correction)
  match pace {
    some(chosen) =>
      start_practice(tab, "Practice", [chosen.title], storm.beat * chosen.percent / 100)
    none => start_practice(tab, "Practice", [], storm.beat)
  }

  tab
}

// The bolt's number, the sight and the speed.
pub fn heading(tab: BrowserTab) -> List<Text> {
  tab.texts(css(".progress > :first-child .label, .progress h2"))
}

pub fn prompt(tab: BrowserTab) -> Text { tab.texts(css(".prompt [role=status]"))[0] }

pub type WayToPause = escape | button | leave_window | hide_tab

pub fn pause_by(tab: BrowserTab, way: WayToPause) {
  match way {
    :escape => tab.press("escape")
    :button => tab.click("Pause")
    // Tabbing past the last control takes the focus out of a page that's still on show.
    :leave_window => for _ in 0..2 { tab.press("tab") }
    :hide_tab => tab.hide()
  }
}

pub fn pause_and(tab: BrowserTab, button: Str) {
  tab.click("Pause")
  tab.click(button)
}

// Each of the report's rows: the bolt, its tries and how it ended.
pub fn report(tab: BrowserTab) -> List<Text> { tab.texts(css(".report tbody tr")) }

// Starts a recording with this button, and returns at its summary.
pub fn skip_through(tab: BrowserTab, button: Str) {
  tab.click(button)
  pause_and(tab, "Skip to the end")
}

// Opens a link to this duet, and returns at its summary.
pub fn skip_through_link(duet: Str) -> BrowserTab {
  tab = open_tab("/?duet={duet}")
  skip_through(tab, "Hear the duet you were sent")
  tab
}

// Each of the summary's figures, after its label.
pub fn figures(tab: BrowserTab) -> List<Text> { tab.texts(css("dl > div")) }

// The summary's figure whose label starts so, as "Points, a new best" does with "Points".
pub fn stat(tab: BrowserTab, label: Str) -> Text {
  found = tab.texts(css("dt")).find_where(text => text.starts_with(label))
  tab.texts(css("dd"))[found else panic("the summary has no {label}")]
}

pub fn link(tab: BrowserTab) -> Text {
  tab.click("Copy a link")
  tab.copied() else panic("no link was copied")
}

// The button on this bolt's card in the summary.
pub fn card_button(number: Int) -> Text {
  css("li:nth-child({number}) button", text: "Practice this bolt")
}

// A round for the rules' tests. Its claps come at 1500, 3000 and 4500 ms, and the last is an
// accent.
pub fn played_round(index: RoundIndex, taps: [Int]) -> Round {
  distances: List<u16> = [500, 1000, 1500, 1510]
  var meeting = Meeting(Bolt(distances.map(meters => Fork { meters })))
  for at in taps { meeting.tap(at) }
  Round { index, source: :silence, meeting }
}
