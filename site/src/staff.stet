// One turn as a line of music, with the claps above the line and the drummer's strokes below it.
import ./meeting { Fate, Meeting, Tap }
import ./score { grade_of }
import ./weather { beats_per_turn, first_ring, last_ring }

// How far along the staff a time is, as a percentage.
fn along(beat: Int, at: Int) -> F64 { (100.0 * F64(at) / F64(beat * beats_per_turn)).round_to(2) }

// Without a time, there's no playhead.
pub view Staff(beat: Int, now: Int?, children: view()) {
  <div class="staff" aria-hidden="true">
    for count in 0..beats_per_turn {
      <span
        class="beat"
        class.heard={first_ring <= count <= last_ring}
        class.current={now is some(time) and time / beat == count}
        style.left="{along(beat, count * beat)}%"
      >
        if count > 0 { <b>"{count}"</b> }
      </span>
    }
    children()
    if now is some(time) {
      <span class="playhead" style.left="{along(beat, time)}%"></span>
    }
  </div>
}

// Showing the claps that are still on their way gives the bolt away, so it's the caller's choice.
pub view MeetingNotes(beat: Int, meeting: Meeting, now: Int, shows_coming: Bool) {
  for index, clap in meeting.bolt.claps key index {
    fate = meeting.fate(index, now)
    if shows_coming or fate != :coming {
      <span
        class="clap {clap_tone(fate)}"
        class.accent={clap.is_accent()}
        style.left="{along(beat, clap.at)}%"
      ></span>
    }
  }
  for index, tap in meeting.taps key index {
    <span class="tap {tap_tone(meeting, tap)}" style.left="{along(beat, tap.at)}%"></span>
  }
}

pub view AnswerNotes(beat: Int, strokes: List<Int>) {
  for index, at in strokes key index {
    <span class="note" style.left="{along(beat, at)}%"></span>
  }
}

fn clap_tone(fate: Fate) -> Literal {
  match fate {
    :coming => "coming"
    :met(lateness) => grade_of(lateness).name
    :missed => "missed"
  }
}

fn tap_tone(meeting: Meeting, tap: Tap) -> Literal {
  grade_of(meeting.lateness(tap) else return "stray").name
}
