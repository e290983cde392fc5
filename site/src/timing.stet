// The timing correction, and when the summary offers a new one. A lean is how many milliseconds
// late the taps arrived on average, before any correction.

pub const longest_lag = 200

// A lean of this many milliseconds is more likely to come from the device than from the drummer.
const noticeable_lean = 25

// How many milliseconds late this person's taps arrive, which is taken off each one.
pub type Lag = Int where -longest_lag <= it <= longest_lag

// The correction to offer in place of `lag`, if any.
pub fn offer(lean: Int, lag: Lag) -> Lag? {
  // Taking an offer always changes the correction, and leaves the drummer less far off.
  claim if result is some(offered) {
    offered != lag and (lean - offered).abs() < (lean - lag).abs()
  }

  // It's the best that the slider can do, and is made just when that helps someone who's 25 ms off.
  claim if result is some(offered) {
    every other in -200..=200 { (lean - offered).abs() <= (lean - other).abs() }
  }

  claim (result is not none)
    == ((lean >= lag + 25 and lag < 200) or (lean <= lag - 25 and lag > -200))

  nearest = lean.clamp(-longest_lag, longest_lag)
  if (lean - lag).abs() < noticeable_lean or nearest == lag { return none }
  nearest
}

pub fn is_beyond_correction(lean: Int) -> Bool {
  claim result == every lag in -200..=200 { (lean - lag).abs() >= 25 }

  lean.abs() >= longest_lag + noticeable_lean
}
