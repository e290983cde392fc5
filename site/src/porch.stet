// The porch from above, with the drummer's snare at the center of the rings.
import ./night { Stroke }
import ./score { grade_of }
import ./stage { Stage }

// What a stroke counted as stays on show for this many milliseconds.
const verdict_time = 900

pub view Porch(strokes: Int) {
  <g class="porch">
    <circle class="lamplight" cx="-112" cy="10" r="260"/>
    <Deck/>
    <Cat/>
    <g key={strokes} class.struck={strokes > 0}>
      <Snare/>
      <Arm side={-1} is_striking={strokes % 2 == 0}/>
      <Arm side={1} is_striking={strokes % 2 == 1}/>
    </g>
    <ellipse class="coat" cy="88" rx="47" ry="22"/>
    <circle class="brim" cy="84" r="27"/>
    <circle class="crown" cy="86" r="15"/>
  </g>
}

view Deck() {
  <path class="steps" d="M-40 -46v-11h80v11M-40 -57v-10h80v10"/>
  <rect class="boards" x="-150" y="-46" width="300" height="190" rx="4"/>
  for board in 1..12 { <path class="seam" d="M{board * 25 - 150} -46v190"/> }
  <circle class="lamplight" cx="-112" cy="10" r="120"/>
  <path class="rail" d="M-150 144V-46h108M42 -46h108v190"/>
  for x in [-150, -42, 42, 150] {
    <rect class="post" x={x - 6} y="-52" width="12" height="12" rx="2"/>
  }
  <circle class="lantern" cx="-112" cy="10" r="11"/>
  <circle class="mug" cx="-92" cy="72" r="7"/>
}

view Cat() {
  <g class="cat" transform="translate(106 58)">
    <ellipse class="rug" rx="33" ry="38"/>
    <path class="tail" d="M12 14q2 18 -22 10"/>
    <ellipse rx="17" ry="21"/>
    <path d="M-19 -16l-2 -15l10 6q4 -1 8 0l10 -6l-2 15a12 11 0 0 1 -24 0"/>
  </g>
}

view Snare() {
  <circle class="ripple" r="32"/>
  <circle class="lugs" r="34"/>
  <circle class="skin" r="31"/>
  <circle class="dot" r="9"/>
}

view Arm(side: Int, is_striking: Bool) {
  <g transform="scale({side} 1)">
    <path class="sleeve" d="M36 86L47 66L38 48"/>
    <path class="stick" class.striking={is_striking} d="M41 54L16 10"/>
    <circle class="hand" cx="37" cy="46" r="7"/>
  </g>
}

// Says how the latest stroke went.
pub view Verdict(stage: Stage) {
  if stage.latest is some((stroke, at)) and stage.clock - at < verdict_time {
    <text key={stage.stroke_count} class="verdict {tone(stroke)}" y="-92">{words(stroke)}</text>
  }
}

fn words(stroke: Stroke) -> Text {
  match stroke {
    :met(lateness) if grade_of(lateness) == :perfect => "Perfect"
    :met(lateness) => "{grade_of(lateness).title} · {if lateness < 0 { "early" } else { "late" }}"
    :stray => "Stray"
    :answered | :free => ""
  }
}

fn tone(stroke: Stroke) -> Literal {
  match stroke {
    :met(lateness) => grade_of(lateness).name
    else => "stray"
  }
}
