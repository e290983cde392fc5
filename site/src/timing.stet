// The timing correction, and when the summary offers a new one. A lean is how many milliseconds
// late the taps arrived on average, before any correction.

pub const correction_limit = 200

// A lean of this many milliseconds is more likely to come from the device than from the drummer.
const noticeable_lean = 25

// How many milliseconds are taken off each tap, to make up for how late this person's taps arrive.
pub type Correction = Int where -correction_limit <= it <= correction_limit

// The correction to offer in place of `correction`, if any.
pub fn offer(lean: Int, correction: Correction) -> Correction? {
  // Taking an offer always changes the correction, and leaves the drummer less far off.
  claim if result is some(offered) {
    offered != correction and (lean - offered).abs() < (lean - correction).abs()
  }

  // It's the best that the slider can do, and is made just when that helps someone who's 25 ms off.
  claim if result is some(offered) {
    every other in -200..=200 { (lean - offered).abs() <= (lean - other).abs() }
  }

  claim (result is not none)
    == ((lean >= correction + 25 and correction < 200)
      or (lean <= correction - 25 and correction > -200))

  nearest = lean.clamp(-correction_limit, correction_limit)
  if (lean - correction).abs() < noticeable_lean or nearest == correction { return none }
  nearest
}

pub fn is_beyond_correction(lean: Int) -> Bool {
  claim result == every correction in -200..=200 { (lean - correction).abs() >= 25 }

  lean.abs() >= correction_limit + noticeable_lean
}
