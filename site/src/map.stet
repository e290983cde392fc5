// The map: its distance rings, and the storm that plays across them.
import ./figure
import ./landscape { Landscape }
import ./lightning { Channel, ForkTip, Front, flash_level }
import ./point { Point, ring_spacing }
import ./porch { Porch, Verdict }
import ./round { Round }
import ./session
import ./sweep { Marks, Sweep }
import ./weather { Weather, first_ring, last_ring }

// This much of the map is always shown. A wider window shows more to each side.
const view_box = "-320 -830 640 970"

// In a wide window, the title's panel takes this many pixels from the map, or half if that's less.
const panel_width = 432

// In its smallest type, the widest label reaches less than this many pixels to each side.
const label_reach = 24.0

var window_size = Window.size()

// How far the map can be seen to each side of the drum, at least.
live room = {
  (width, height) = @window_size
  has_panel = session.mode == :title and width > min(700, height)
  taken = if has_panel { min(panel_width, width / 2) } else { 0 }
  max(485.0 * F64(width - taken) / F64(max(height, 1)), 320.0)
}

// How far to each side a bolt may reach.
live half_width = min(@room - 30.0, 520.0)

// How far to each side a label's middle may be. On a small map, its type takes more of the room.
live farthest_label = @room - max(48.0, label_reach * 970.0 / F64(max(@window_size.1, 1)))

task follow_window {
  loop {
    await Window.wait_for(["resize"])
    @window_size = Window.size()
  }
}

pub view StormMap() {
  live has_flashed = session.stage.clock >= session.night.flash_time(session.night.round.index)
  live flash = if @has_flashed { flash_level(session.night.since_flash()) } else { 0.0 }

  <Landscape view_box={view_box} flash={0.75 * @flash}/>
  <svg
    class="map"
    viewBox={view_box}
    preserveAspectRatio="xMidYMax meet"
    role="img"
    aria-label="The map"
  >
    <defs>
      <Glow id="storm-glow" color="#8fd3ff"/>
      <Glow id="lamp-glow" color="#ffbf66"/>
    </defs>
    <Rings weather={session.night.weather}/>
    if @has_flashed { <Answer/> }
    <Porch strokes={session.stage.stroke_count}/>
    <Verdict stage={session.stage}/>
    if @has_flashed {
      <Storm
        key="{session.night.seed} {session.night.round.index}"
        round={session.night.round}
        since_flash={session.night.since_flash()}
      />
    }
  </svg>
}

view Glow(id: Literal, color: Literal) {
  <radialGradient id={id}>
    <stop offset="0" stop-color={color} stop-opacity="0.75"/>
    <stop offset="0.4" stop-color={color} stop-opacity="0.25"/>
    <stop offset="1" stop-color={color} stop-opacity="0"/>
  </radialGradient>
}

// Each ring has its count on the left, and its distance on the right.
view Rings(weather: Weather) {
  for ring in 1..=last_ring {
    radius = ring_spacing * F64(ring)
    label = label_place(radius)
    <g class="ring" class.inner={ring < first_ring} class.by-title={session.mode == :title}>
      <circle r={radius}/>
      if ring >= first_ring {
        <text class="count" x={-label.x} y={label.y}>"{ring}"</text>
        <text class="distance" x={label.x} y={label.y}>
          "{(ring * weather.ring_meters).with_commas()} m"
        </text>
      }
    </g>
  }
}

fn label_place(radius: F64) -> Point {
  x = @farthest_label.clamp(0.0, 0.9 * radius)
  Point { x, y: -(radius * radius - x * x).sqrt() }
}

// The marks of an answer are lit once more by the flash that it leads to.
view Answer() {
  live beat = session.night.weather.beat()

  if session.night.turn() == :answer {
    <Sweep weather={session.night.weather} in_turn={session.night.in_turn()}/>
    <Marks strokes={session.night.round.answer} beat={@beat}/>
  } else if session.night.earlier.last() is some(previous) and session.night.since_flash() < @beat {
    <g opacity={flash_level(session.night.since_flash())}>
      <Marks strokes={previous.answer} beat={@beat}/>
    </g>
  }
}

view Storm(round: Round, since_flash: Int) {
  // Naming these first means that the shape is worked out once, and not for every frame.
  live weather = session.night.weather
  live seed = session.night.seed
  live index = round.index
  live bolt = round.bolt()
  live shape = figure.of(@weather, @seed, @index, @bolt, @half_width)
  live beat = @weather.beat()

  // By the flash alone, only a faint afterimage stays.
  live afterimage = if round.sight() == :flash { 0.14 } else { 0.55 }
  live is_unlit = round.sight() == :flash and since_flash > @beat
  live is_past = since_flash >= @weather.turn()

  <g class="storm" class.past={@is_past} class.unlit={@is_unlit}>
    <Channel figure={@shape} brightness={min(1.0, @afterimage + 2.0 * flash_level(since_flash))}/>
    for i, tip in @shape.tips key i {
      <ForkTip
        tip={tip}
        fate={round.meeting.fate(tip.clap, session.judged_since_flash)}
        is_accent={@bolt.claps[tip.clap].is_accent()}
      />
    }
  </g>

  // An accent has a single front, since it takes a single tap.
  for tip in @shape.tips.filter(tip => tip.is_lead) key tip.clap {
    <Front
      tip={tip}
      is_accent={@bolt.claps[tip.clap].is_accent()}
      sight={round.sight()}
      since_flash={since_flash}
      beat={@beat}
    />
  }
}
