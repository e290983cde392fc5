// Draws a bolt, and the sound that it sends toward the porch.
import ./figure { Figure, Tip, circle_radius }
import ./meeting { Fate }
import ./point { arc, traveled }
import ./round { Sight }

// The flash dies away over about this many milliseconds.
const fade_length = 420.0

// How bright the flash still is, from 1 down to 0.
pub fn flash_level(since_flash: Int) -> F64 { (-F64(since_flash) / fade_length).exp().round_to(2) }

// The stroke is drawn wide and faint, and then narrower and brighter, which makes it glow.
pub view Channel(figure: Figure, brightness: F64) {
  <g class="channel" opacity={brightness}>
    <path class="haze" d={figure.trunk + figure.branches}/>
    <path class="glow" d={figure.trunk + figure.branches}/>
    <path class="twigs" d={figure.twigs}/>
    <path class="branches" d={figure.branches}/>
    <path class="trunk" d={figure.trunk}/>
  </g>
}

pub view ForkTip(tip: Tip, fate: Fate, is_accent: Bool) {
  <g
    class="fork"
    class.yours={tip.fork.author == :drummer}
    class.met={fate is :met(_)}
    class.missed={fate == :missed}
    transform="translate({tip.place.svg()})"
  >
    <circle class="halo" r={if is_accent { 54 } else { 38 }}/>
    if tip.has_circle { <circle class="tie" r={circle_radius}/> }
    <circle class="burst" r="13"/>
    <path class="core" d="M0 -19L5 -5L19 0L5 5L0 19L-5 5L-19 0L-5 -5Z"/>
  </g>
}

// A fork's sound spreads in a circle. The spark is the part of it that's heading for the drum.
pub view Front(tip: Tip, is_accent: Bool, sight: Sight, since_flash: Int, beat: Int) {
  live radius = traveled(since_flash, beat)
  live left = tip.place.radius() - @radius
  live opacity = front_opacity(sight, @radius, @left)
  live spark = tip.place * (@left / tip.place.radius())
  live heading = (tip.place * -1.0).bearing()

  if @opacity > 0.0 {
    <g class="front" opacity={@opacity}>
      <circle class="wave" cx={tip.place.x} cy={tip.place.y} r={@radius}/>
      <path class="wake" d={arc(tip.place, @radius, @heading, min(1.2, 120.0 / (@radius + 1.0)))}/>
      <path class="crest" d={arc(tip.place, @radius, @heading, min(0.7, 48.0 / (@radius + 1.0)))}/>
      <circle class="spark" cx={@spark.x} cy={@spark.y} r={if is_accent { 14 } else { 8 }}/>
      // Over the last beat, a ring closes on the drum's rim.
      if sight == :fronts and 0.0 < @left < 100.0 {
        <circle class="approach" r={31.0 + @left} opacity={1.0 - @left / 100.0}/>
      }
    </g>
  }
}

// A front has come `radius` from its fork, and has `left` to go.
fn front_opacity(sight: Sight, radius: F64, left: F64) -> F64 {
  opacity = match sight {
    :fronts => 1.0 + left / 25.0
    :fading => min((left - 100.0) / 70.0, (300.0 - radius) / 150.0)
    :flash => 0.0
  }

  opacity.clamp(0.0, 1.0)
}
