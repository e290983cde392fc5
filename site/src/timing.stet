// Measures the drummer's timing, and decides what the summary says of it. These are in
// milliseconds:
// - The correction is what's taken off each tap, to make up for a slow device.
// - A tap's lateness is how far it was behind its clap, after the correction.
// - The lean is how late the taps arrived on average, before any correction.
import ./meeting { is_matched_as_meant, is_steady }
import ./round { Round, round_count }

pub const correction_limit = 200

// A lean of this many milliseconds is more likely to come from the device than from the drummer.
const noticeable_lean = 25

pub type Correction = Int where -correction_limit <= it <= correction_limit

// The lateness of each tap that measures the drummer's timing. Unless a bolt is clean, one of its
// taps may have been taken for a clap that it wasn't meant for.
fn clean_lateness(round: Round) -> List<Int> {
  if not round.meeting.is_clean() { return [] }
  round.meeting.taps.filter_map(tap => round.meeting.lateness(tap))
}

// This is none if no bolt was clean.
pub fn average_lateness(rounds: [Round]) -> Int? {
  mean(rounds.flat_map(round => clean_lateness(round)))
}

// `corrections` has what was taken off each round's taps. This too is none if no bolt was clean.
fn lean_of(rounds: [Round], corrections: [Int]) -> Int? {
  mean(rounds.flat_map(round => arrivals(round, corrections[round.index])))
}

fn arrivals(round: Round, correction: Int) -> List<Int> {
  clean_lateness(round).map(lateness => lateness + correction)
}

fn mean(times: [Int]) -> Int? {
  if times.is_empty() { none } else { times.sum() / times.size }
}

// Someone who taps each clap at most once, always with the same delay, is never given another.
pub proof fn steady_delay_is_measured(rounds: [Round], corrections: [Int], delay: Int) {
  require corrections.size == round_count
  require every round in rounds { is_steady(round.meeting, delay - corrections[round.index]) }
  claim if lean_of(rounds, corrections) is some(lean) { lean == delay }

  prove every round in rounds {
    every time in arrivals(round, corrections[round.index]) { time == delay }
  } by {
    is_matched_as_meant(round.meeting, delay - corrections[round.index])
  }
}

// The correction to offer in place of `correction`, if any.
fn offer(lean: Int, correction: Correction) -> Correction? {
  // Taking an offer always changes the correction, and leaves the drummer less far off.
  claim if result is some(offered) {
    offered != correction and (lean - offered).abs() < (lean - correction).abs()
  }

  // It's the best that the slider can do, and is made just when that helps someone who's 25 ms off.
  claim if result is some(offered) {
    every other in -200..=200 { (lean - offered).abs() <= (lean - other).abs() }
  }

  claim (result is not none)
    == ((lean >= correction + 25 and correction < 200)
      or (lean <= correction - 25 and correction > -200))

  nearest = lean.clamp(-correction_limit, correction_limit)
  if (lean - correction).abs() < noticeable_lean or nearest == correction { return none }
  nearest
}

fn is_beyond_correction(lean: Int) -> Bool {
  claim result == every correction in -200..=200 { (lean - correction).abs() >= 25 }

  lean.abs() >= correction_limit + noticeable_lean
}

pub type Offer = open(Correction) | taken
pub type Remark = beyond_limit(lean: Int) | needs_clean_bolt

// What a summary says of the correction. Taps that are beyond the limit may get both.
pub data Advice { offer: Offer? = none, remark: Remark? = none }

// `current` is the correction now, and `taken` is the one that this summary has set, if any.
pub fn advise(
  rounds: [Round],
  corrections: [Int],
  current: Correction,
  taken: Correction?,
) -> Advice {
  lean = lean_of(rounds, corrections) else {
    has_tapped = rounds.any(round => not round.meeting.taps.is_empty())
    return Advice { remark: if has_tapped { :needs_clean_bolt } else { none } }
  }

  Advice {
    offer: if taken == current { :taken } else { offer(lean, current).map(it => Offer.open(it)) },
    remark: if is_beyond_correction(lean) { :beyond_limit(lean) } else { none },
  }
}
