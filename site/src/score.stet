// What the drummer's taps are worth.
import ./meeting { Meeting, Tap }
import ./round { Round }

pub table Grade | title: Str | points: Int {
  perfect       | "Perfect"  | 100
  good          | "Good"     | 70
  loose         | "Loose"    | 40
}

pub const stray_cost = 30

pub table grade_of(lateness: Int) -> Grade {
  -45..=45 => :perfect
  -90..=90 => :good
  else     => :loose
}

// What one tap is worth, in the README's own numbers.
spec fn worth(meeting: Meeting, tap: Tap) -> Int {
  clap = tap.clap else return -30
  off = (tap.at - meeting.bolt.claps[clap].at).abs()
  if off <= 45 { 100 } else if off <= 90 { 70 } else { 40 }
}

spec fn multiplier(round: Round) -> Int {
  if round.index < 4 { 1 } else if round.index < 8 { 2 } else { 3 }
}

// A bolt's points. Strays can cancel them, but can't take away what earlier bolts earned.
pub fn points(round: Round) -> Int {
  claim result
    == max(0, round.meeting.taps.sum(tap => worth(round.meeting, tap))) * multiplier(round)
  claim result >= 0

  // No amount of tapping beats playing each clap once.
  claim result <= 100 * round.meeting.bolt.claps.size * multiplier(round)

  max(0, round.meeting.taps.sum(tap => tap_points(round.meeting, tap))) * round.sight().multiplier
}

fn tap_points(meeting: Meeting, tap: Tap) -> Int {
  grade_of(meeting.lateness(tap) else return -stray_cost).points
}

fn possible_points(round: Round) -> Int {
  round.bolt().claps.size * Grade.perfect.points * round.sight().multiplier
}

pub data Tally {
  points: Int,
  // The points as a percentage of a flawless performance of the same bolts, rounded down.
  percent: Int,
  claps: Int,
  met: Int,
  strays: Int,
}

pub fn tally(rounds: [Round]) -> Tally {
  claim result.points == rounds.sum(round => points(round))
  claim 0 <= result.percent <= 100 and result.met <= result.claps

  earned = rounds.sum(round => points(round))
  possible = rounds.sum(round => possible_points(round))
  Tally {
    points: earned,
    percent: if possible == 0 { 0 } else { 100 * earned / possible },
    claps: rounds.sum(round => Int(round.bolt().claps.size)),
    met: rounds.sum(round => round.meeting.met_count()),
    strays: rounds.sum(round => round.meeting.stray_count()),
  }
}

pub table verdict(percent: Int) -> Str {
  90..=100 => "The storm calls you kin"
  70..=89  => "In the pocket"
  45..=69  => "A fine conversation"
  15..=44  => "Finding the groove"
  else     => "The storm played on"
}
