// What the page tells the drummer at each point of a night or a practice.
import ./bolt { Bolt }
import ./night { Night }
import ./practice { Attempt, Practice }
import ./round { Round, Sight, sight_at, twist_at }
import ./weather { first_ring, last_ring }

pub data Caption { title: Text, detail: Text }

pub fn caption(night: Night) -> Caption {
  match night.turn() {
    :thunder => Caption { title: "Meet the thunder", detail: origin_of(night.round) }
    :answer => Caption { title: "Your turn", detail: invitation(night.round) }
    :passing => Caption { title: "The storm moves on", detail: "That was the last bolt." }
  }
}

// Accents are explained while there's still a front to show what's meant.
pub fn hint(bolt: Bolt, sight: Sight) -> Text {
  has_accent = bolt.claps.any(clap => clap.is_accent())
  if has_accent and sight == :fronts { return "Circled forks are one accent. Strike once." }
  sight.hint
}

// Where a bolt's rhythm came from, and what the storm did to it.
pub fn origin_of(round: Round) -> Text {
  phrase = match round.source {
    :opening => return "The storm’s opening phrase."
    :silence => return "You were quiet, so the storm made one up."
    :answer => "Your answer"
    :taps => "Your last taps"
  }

  direction = if twist_at(round.index) == :mirror { "backward" } else { "echoed" }
  added = round.bolt().forks().count(fork => fork.author == :storm)
  extra = if added == 0 { "" } else { ", plus {added.with_noun("fork", "forks")} of the storm’s" }
  "{phrase}, {direction}{extra}."
}

// This warns of a change of sight, so that it doesn't come as a surprise.
fn invitation(round: Round) -> Text {
  next = sight_at(round.index + 1)
  if next != round.sight() { return "Play a phrase. Next up: {next.title.lower_ascii()}." }
  "Play any rhythm from beat {first_ring} to beat {last_ring}. It becomes the next bolt."
}

// How the last try went, and what comes next.
pub fn between_tries(practice: Practice, last: Attempt) -> Caption {
  (claps, strays) = (last.meeting.bolt.claps.size, last.meeting.stray_count())
  met = last.meeting.met_count()
  is_same_bolt = last.position == practice.current.position
  verdict = match last.showing() {
    :listening => "You listened."
    :failed => "Not yet."
    :clean => if is_same_bolt { "Clean." } else { "Learned!" }
  }

  bolt = if is_same_bolt { "the same bolt" } else { "bolt {practice.lesson().index + 1}" }
  Caption {
    title: "{met} of {claps} met · {strays.with_noun("stray", "strays")}",
    detail: "{verdict} Next is {bolt}, {practice.current.tempo.speed.phrase}.",
  }
}
