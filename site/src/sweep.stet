// Draws the drummer's answer. A ring sweeps out from the porch at the speed of sound, and each
// stroke leaves a mark where it is. That's about where the next bolt will have a fork.
import ./point { Point, arc, traveled }
import ./weather { Weather }

// How far the arcs go to each side, in radians.
const spread = 0.85

pub view Sweep(weather: Weather, in_turn: Int) {
  live radius = traveled(in_turn, weather.beat())

  <g class="sweep" class.heard={weather.is_listening(in_turn)}>
    <circle class="wash" r={@radius}/>
    <path class="edge" d={arc(Point {}, @radius, 0.0, spread)}/>
  </g>
}

pub view Marks(strokes: List<Int>, beat: Int) {
  for i, at in strokes key i {
    <path class="mark" d={arc(Point {}, traveled(at, beat), 0.0, spread)}/>
  }
}
