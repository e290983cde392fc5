// The valley under the rings, and the weather over it. None of this affects the game.
import math { tau }
import random { Rng }
import ./point { Point, path, polar }

// Each of these is an SVG path.
data Valley { contours: Text, woods: Text, windows: Text }

// Each hill's or wood's middle, and its radius.
const hills: List<(F64, F64, F64)> = [
  (-760.0, -620.0, 330.0), (690.0, -800.0, 380.0), (1050.0, -130.0, 300.0),
  (-1250.0, -60.0, 340.0), (-150.0, -1150.0, 360.0), (1500.0, -700.0, 300.0),
]

const woods: List<(F64, F64, F64)> = [
  (-430.0, -20.0, 150.0), (-800.0, -230.0, 130.0), (330.0, -330.0, 90.0), (780.0, 40.0, 140.0),
  (-250.0, -690.0, 110.0), (820.0, -450.0, 110.0), (-1200.0, -560.0, 160.0),
]

const river = "M260 -1500C330 -1150 90 -980 130 -780S-60 -590 -230 -500S-420 -300 -590 -250"
  + "S-640 20 -820 200"

const lake =
  "M-230 -560c60 -10 90 30 60 80s-70 50 -110 85s-110 40 -115 -15s45 -70 80 -95s45 -48 85 -55Z"

const lane =
  "M0 -66C0 -150 130 -170 240 -150S420 -130 520 -220S640 -360 900 -330S1400 -400 2000 -300"

fn survey() -> Valley {
  var rng = random.new(12)
  var valley = Valley { contours: "", woods: "", windows: "" }
  for (x, y, radius) in hills {
    valley.contours += contours(Point { x, y }, radius, edit rng)
  }

  for (x, y, radius) in woods {
    valley.woods += scatter(
      Point { x, y },
      radius,
      (radius * radius / 70.0).to_int_clamped(),
      edit rng,
    )
  }

  valley.windows = scatter(Point { x: 560.0, y: -250.0 }, 70.0, 11, edit rng)
  valley
}

// Rings that wobble in step, so that they never cross.
fn contours(summit: Point, radius: F64, edit rng: Rng) -> Text {
  phase = tau * rng.float()
  var paths = ""
  for level in 1..=7 {
    drift = phase + 0.16 * F64(level)
    paths += path(List.filled_by(73, i => {
      angle = tau * F64(i) / 72.0
      wobble = 0.17 * (2.0 * angle + drift).sin()
        + 0.1 * (3.0 * angle - 2.0 * drift).sin()
        + 0.035 * (7.0 * angle + drift).sin()
      summit + polar(radius * F64(level) / 7.0 * (1.0 + wobble), angle)
    }))
  }

  paths
}

// Lines of no length, which a round cap turns into dots.
fn scatter(middle: Point, radius: F64, count: Int, edit rng: Rng) -> Text {
  var dots = ""
  for _ in 0..count {
    dots += "M{(middle + polar(radius * rng.float().pow(0.7), tau * rng.float())).svg()}h0"
  }

  dots
}

// `flash` is how brightly the valley is lit, from 0 to 1.
pub view Landscape(view_box: Str, flash: F64) {
  live valley = survey()

  <div class="landscape" aria-hidden="true">
    <div class="light" style.opacity={flash}></div>
    <svg viewBox={view_box} preserveAspectRatio="xMidYMax meet">
      <path class="contours" d={@valley.contours}/>
      <g class="fields" transform="translate(290 -90) rotate(-9)">
        <path d="M0 0h130v95h-130zM142 -20h120v80h-120zM142 72h170v110h-170zM0 107h130v110h-130z"/>
        <path class="furrows" d="M65 6v84M150 20h106M227 78v98M8 162h116"/>
      </g>
      <g class="water">
        <path class="river" d={river}/>
        <path class="lake" d={lake}/>
      </g>
      <path class="lane" d={lane}/>
      <path class="woods" d={@valley.woods}/>
      <path class="treetops" d={@valley.woods}/>
      <path class="windows" d={@valley.windows}/>
    </svg>
    <div class="clouds"></div>
    <div class="rain far"></div>
    <div class="rain"></div>
  </div>
}
