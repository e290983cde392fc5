// The map: its distance rings, and the storm that plays across them.
import ./bolt { Bolt }
import ./conductor
import ./figure
import ./landscape { Landscape }
import ./lightning { Channel, ForkTip, Front, flash_level }
import ./meeting { Meeting }
import ./point { Point, ring_spacing }
import ./porch { Porch, Verdict }
import ./rehearsal
import ./round { RoundIndex, Sight }
import ./session
import ./sweep { Marks, Sweep }
import ./tempo { Tempo }
import ./weather { first_ring, last_ring }

// This much of the map is always shown, in its own units. A wider window shows more to each side.
const map_width = 640
const map_height = 970
const above_drum = 830
const view_box = "{-map_width / 2} {-above_drum} {map_width} {map_height}"

// The title's panel takes this many pixels from the map's side, or half if that's less. In an
// upright window that's no wider than `widest_phone`, it's under the map instead. title.css does
// that, and a test holds it to these two.
const panel_width = 432
const widest_phone = 700

// A bolt and a label's middle stay at least this many units inside the map's edge.
const bolt_margin = 30.0
const label_margin = 48.0

// In its smallest type, the widest label reaches less than this many pixels to each side.
const label_reach = 24.0

var window_size = Window.size()

live is_by_title = session.mode == :title and not rehearsal.has_screen

// The map is no higher than the window, so a pixel is at least this many of its units.
fn in_units(pixels: F64) -> F64 { pixels * F64(map_height) / F64(max(@window_size.1, 1)) }

fn taken_by_panel(width: Int, height: Int) -> Int {
  if width > min(widest_phone, height) { min(panel_width, width / 2) } else { 0 }
}

// How far the map can be seen to each side of the drum, at least.
live room = {
  (width, height) = @window_size
  taken = if @is_by_title { taken_by_panel(width, height) } else { 0 }
  max(in_units(F64(width - taken)), F64(map_width)) / 2.0
}

// How far to each side a bolt may reach.
live half_width = min(@room - bolt_margin, figure.full_half_width)

// How far to each side a label's middle may be. On a small map, its type takes more of the room.
live farthest_label = @room - max(label_margin, in_units(label_reach))

task follow_window {
  loop {
    await Window.wait_for(["resize"])
    @window_size = Window.size()
  }
}

pub view StormMap() {
  live scene = conductor.scene
  live flash = if conductor.has_flashed { flash_level(@scene.since_flash) } else { 0.0 }

  <Landscape view_box={view_box} flash={0.75 * @flash}/>
  <svg
    class="map"
    viewBox={view_box}
    preserveAspectRatio="xMidYMax meet"
    style.--map-width={map_width}
    style.--map-height={map_height}
    role="img"
    aria-label="The map"
  >
    <defs>
      <Glow id="storm-glow" color="#8fd3ff"/>
      <Glow id="lamp-glow" color="#ffbf66"/>
    </defs>
    <Rings ring_meters={@scene.tempo.ring_meters()}/>
    // Only a night has answers.
    if conductor.has_flashed and not rehearsal.has_screen { <Answer/> }
    <Porch strokes={conductor.stage.stroke_count}/>
    <Verdict stage={conductor.stage}/>
    if conductor.has_flashed {
      <Storm
        key="{@scene.seed} {@scene.flash_time}"
        tempo={@scene.tempo}
        seed={@scene.seed}
        index={@scene.index}
        bolt={@scene.bolt}
        meeting={@scene.meeting}
        sight={@scene.sight}
        since_flash={@scene.since_flash}
        judged_since_flash={conductor.judged_since_flash}
      />
    }
  </svg>
}

view Glow(id: Literal, color: Literal) {
  <radialGradient id={id}>
    <stop offset="0" stop-color={color} stop-opacity="0.75"/>
    <stop offset="0.4" stop-color={color} stop-opacity="0.25"/>
    <stop offset="1" stop-color={color} stop-opacity="0"/>
  </radialGradient>
}

// Each ring has its count on the left, and its distance on the right.
view Rings(ring_meters: Int) {
  for ring in 1..=last_ring {
    radius = ring_spacing * F64(ring)
    label = label_place(radius)
    <g class="ring" class.inner={ring < first_ring} class.by-title={@is_by_title}>
      <circle r={radius}/>
      if ring >= first_ring {
        <text class="count" x={-label.x} y={label.y}>"{ring}"</text>
        <text class="distance" x={label.x} y={label.y}>
          "{(ring * ring_meters).with_commas()} m"
        </text>
      }
    </g>
  }
}

fn label_place(radius: F64) -> Point {
  x = @farthest_label.clamp(0.0, 0.9 * radius)
  Point { x, y: -(radius * radius - x * x).sqrt() }
}

// The marks of an answer are lit once more by the flash that it leads to.
view Answer() {
  live beat = session.night.weather.beat()

  if session.night.turn() == :answer {
    <Sweep weather={session.night.weather} in_turn={session.night.in_turn()}/>
    <Marks strokes={session.night.round.answer} beat={@beat}/>
  } else if session.night.earlier.last() is some(previous) and session.night.since_flash() < @beat {
    <g opacity={flash_level(session.night.since_flash())}>
      <Marks strokes={previous.answer} beat={@beat}/>
    </g>
  }
}

// This takes a scene's parts one by one, so that the shape isn't worked out again at every frame.
view Storm(
  tempo: Tempo,
  seed: u32,
  index: RoundIndex,
  bolt: Bolt,
  meeting: Meeting,
  sight: Sight,
  since_flash: Int,
  judged_since_flash: Int,
) {
  live shape = figure.of(tempo.weather, seed, index, bolt, @half_width, speed: tempo.speed)
  live beat = tempo.beat()

  // By the flash alone, only a faint afterimage stays.
  live afterimage = if sight == :flash { 0.14 } else { 0.55 }
  live is_unlit = sight == :flash and since_flash > @beat
  live is_past = since_flash >= tempo.turn()

  <g class="storm" class.past={@is_past} class.unlit={@is_unlit}>
    <Channel figure={@shape} brightness={min(1.0, @afterimage + 2.0 * flash_level(since_flash))}/>
    for i, tip in @shape.tips key i {
      <ForkTip
        tip={tip}
        fate={meeting.fate(tip.clap, judged_since_flash)}
        is_accent={meeting.bolt.claps[tip.clap].is_accent()}
      />
    }
  </g>

  // An accent has a single front, since it takes a single tap.
  for tip in @shape.tips.filter(tip => tip.is_lead) key tip.clap {
    <Front
      tip={tip}
      is_accent={meeting.bolt.claps[tip.clap].is_accent()}
      sight={sight}
      since_flash={since_flash}
      beat={@beat}
    />
  }
}
