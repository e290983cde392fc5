import test_tabs { BrowserTab, css, open_tab, wait }
import ./helpers {
  Silent, drum, fork_rings, front_rings, heard, number_in, places, start_night, storms,
}
import ./speaker { Speaker }

with test_tabs, Speaker = Silent {}

test "the rings are marked with their counts and distances" {
  tab = start_night()
  expect tab.texts(css(".ring .count")) == ["2", "3", "4", "5", "6", "7"]
  expect tab.texts(css(".ring .distance"))
    == ["500 m", "750 m", "1,000 m", "1,250 m", "1,500 m", "1,750 m"]
}

test "in every storm, a fork's ring, its sound front and its clap agree with its distance" {
  storm = each(storms)
  (beat, ring_meters, distances) = (storm.beat, storm.ring_meters, storm.opening)
  tab = start_night(storm: storm, frame_rate: 100)
  rings = distances.map(meters => (F64(meters) / F64(ring_meters)).round_to(2))
  expect fork_rings(tab) == rings
  for ring in 2..=7 {
    expect number_in(tab, css(":nth-child({ring} of .ring) > circle"), "r") == 100.0 * F64(ring)
    expect tab.texts(css(":nth-child({ring} of .ring) > text"))
      == ["{ring}", "{(ring * ring_meters).with_commas()} m"]
  }

  wait(Duration.from_ms(beat))
  expect front_rings(tab, ".spark") == rings.map(ring => (ring - 1.0).round_to(2))

  // After two beats, each front has spread two rings from its fork, and the nearest has arrived.
  wait(Duration.from_ms(beat))
  expect front_rings(tab, ".wave") == rings
  expect number_in(tab, css(":nth-child(1 of .front) > .wave"), "r") == 200.0
  expect front_rings(tab, ".spark") == rings.map(ring => (ring - 2.0).round_to(2))
  expect places(tab, ".playhead") == [25.0] and tab.texts(css(".beat.current")) == ["2"]

  tab.set_frame_rate(4)
  wait(Duration.from_ms(6 * beat))
  expect heard(:drip)[..12] == List.filled_by(12, i => (Int(i) - 4) * beat)
  expect heard(:thunder) == distances.map(meters => 3 * meters)
}

test "an answer leaves a mark for each stroke, and comes back as the next bolt" {
  tab = start_night()
  drum(tab, [7500, 375, 1125, 750])
  expect number_in(tab, css(".sweep .wash"), "r") == 500.0
  expect tab.count(css(".mark")) == 4
  expect (tab.attribute(css(":nth-child(2 of .mark)"), "d") else "").contains("A250.0 250.0")
  wait(2300ms)
  expect fork_rings(tab) == [2.0, 2.5, 4.0, 5.0] and tab.count(css(".fork.yours")) == 4
}

// Each mark is an arc, whose radius comes after the A in its path.
fn mark_radii(tab: BrowserTab) -> List<Text> {
  List.filled_by(tab.count(css(".mark")), i => {
    path = tab.attribute(css(":nth-child({i + 1} of .mark)"), "d") else ""
    Text((path.cut('A').1 else "").cut(' ').0)
  })
}

test "in every storm, an answer is marked on the rings where its forks then come" {
  storm = each(storms)
  beat = storm.beat
  tab = start_night(storm: storm, frame_rate: 10)
  drum(tab, [10 * beat, 3 * beat, 2 * beat])
  expect mark_radii(tab) == ["200.0", "500.0", "700.0"]
  expect number_in(tab, css(".sweep .wash"), "r") == 700.0
  expect places(tab, ".note") == [25.0, 62.5, 87.5]
  wait(Duration.from_ms(beat + 100))
  expect fork_rings(tab) == [2.0, 5.0, 7.0] and mark_radii(tab) == ["200.0", "500.0", "700.0"]
}

test "the sweep is bright only while the storm is listening" {
  tab = start_night()
  wait(7199ms)
  for (ms, count) in [(0, 0), (1, 1), (4350, 1), (1, 0)] {
    wait(Duration.from_ms(ms))
    expect tab.count(css(".sweep.heard")) == count
  }
}

test "only the drummer's own forks are amber, and only an accent is drawn larger" {
  tab = start_night()
  expect tab.count(css(".fork.yours")) == 0
  drum(tab, [7500, 60])
  wait(4500ms)
  expect tab.count(css(".fork")) == 4 and tab.count(css(".fork.yours")) == 2
  expect tab.count(css(`.spark[r="14"]`)) == 1 and tab.count(css(`.spark[r="8"]`)) == 2
  expect places(tab, ".clap.accent") == [25.0] and tab.count(css(".clap")) == 3
}

test "two forks that make one accent are met by one tap" {
  tab = start_night()
  expect tab.texts(css(".hint")) == ["Strike as each spark lands on your drum."]
  drum(tab, [7500, 60, 1440, 1500])
  wait(2s)
  expect tab.count(css(".front")) == 3 and tab.count(css(".tie")) == 1
  expect tab.texts(css(".hint")) == ["Circled forks are one accent. Strike once."]
  drum(tab, [1000])
  expect fork_rings(tab) == [2.0, 2.02, 4.0, 6.0] and tab.count(css(".fork.met")) == 2
}

test "the valley lights up with the flash, and a ring closes on the drum as a clap comes" {
  set_time_limit(120s)
  tab = start_night()
  expect tab.attribute(css(".light"), "style") == "opacity: 0.75;"

  // The drum's rim is 31 from its center, and the first clap is a tenth of a ring away.
  wait(1425ms)
  expect number_in(tab, css(".approach"), "r").is_near(41.0, 0.01)
  wait(3s)
  expect tab.attribute(css(".light"), "style") == "opacity: 0;"
}

test "the count-in after a pause shows nothing of the bolt that's about to strike again" {
  tab = start_night()
  wait(13s)
  expect tab.count(css(".fork")) > 0 and tab.count(css(".clap")) > 0
  tab.press("escape")
  tab.click("Resume")
  wait(3450ms)
  expect tab.count(css(".fork, .front, .clap")) == 0
}

test "the count-in after a pause doesn't light the answer that the bolt was built from" {
  tab = start_night()
  drum(tab, [7500, 750, 1500])
  expect tab.count(css(".mark")) == 3
  wait(4s)
  tab.press("escape")
  tab.click("Resume")
  wait(2s)
  expect tab.count(css(".mark")) == 0
}

test "before a bolt strikes again, the map and the staff are as bare as before the first" {
  set_time_limit(120s)
  tab = open_tab("/")
  tab.set_frame_rate(4)
  tab.click("Play")
  bare = tab.count(css(".map *, .staff *"))
  wait(3500ms)

  // Each bolt is met, answered, and then interrupted in the next one.
  for _ in 1..12 {
    drum(tab, [1500, 6000, 750, 1500])
    wait(4s)
    expect tab.count(css(".map *, .staff *")) > bare
    tab.press("escape")
    tab.click("Resume")
    for _ in 0..14 {
      expect tab.count(css(".map *, .staff *")) == bare
      wait(250ms)
    }
  }
}

// The first clap is never before 1425 ms, and the last is never after 5385.
test "four bolts show their sound all the way, four lose it on the way, and four never show it" {
  set_time_limit(120s)
  tab = start_night(frame_rate: 4)
  for bolt in 1..=12 {
    wait(250ms)
    rings = fork_rings(tab)
    claps = rings.size - tab.count(css(".tie"))
    expect tab.is_visible("Bolt {bolt} of 12") and claps >= 3
    expect tab.count(css(".front")) == if bolt <= 8 { claps } else { 0 }
    expect tab.count(css(".staff .clap")) == if bolt <= 4 { claps } else { 0 }

    // Sound crosses a ring in three quarters of a second.
    for quarter in 2..=23 {
      wait(250ms)
      fronts = tab.count(css(".front"))
      expect tab.count(css(".fork")) == rings.size
      if bolt <= 8 and quarter == 2 { expect fronts == claps }
      if bolt <= 4 and rings.any(ring => 3.0 * ring >= F64(quarter)) { expect fronts > 0 }
      expect tab.count(css(".unlit")) == if bolt > 8 and quarter > 3 { 1 } else { 0 }
      if bolt <= 4 { continue }
      expect tab.count(css(".approach, .clap.coming")) == 0
      if bolt > 8 or quarter >= 9 { expect fronts == 0 }
      expect front_rings(tab, ".spark").all(ring => ring >= 1.0)
    }

    expect number_in(tab, css(".channel"), "opacity") == if bolt <= 8 { 0.55 } else { 0.14 }
    expect tab.count(css(".staff .clap.missed")) == claps
    if bolt < 12 { wait(6250ms) }
  }
}

// Each pair of windows is on both sides of a limit in title.css.
test "the title's panel takes just the width that the map leaves for it" {
  set_time_limit(120s)
  tab = open_tab("/")
  tab.set_frame_rate(2)
  for (width, height) in [(700, 900), (702, 900), (600, 600), (602, 600), (862, 600), (866, 600)] {
    tab.resize(width, height)
    expect tab.bounding_box(css(".scene")).x == F64(taken_by_panel(width, height))
  }
}
