// A bolt's forks, and the claps that they send to the porch. Times are in milliseconds.
import ./speed { Speed }

// This is the old rule of thumb: thunder takes three seconds to come a kilometer.
pub const ms_per_meter = 3

// Claps that are closer together than this are too close to play.
pub const playable_gap = 150

// A fork either repeats one of the drummer's strokes, or is the storm's own idea.
pub type Author = drummer | storm

pub data Fork { meters: u16, author: Author = :storm }

// How long after the flash this fork's sound reaches the porch.
pub fn Fork.delay(self) -> Int {
  claim result * 1000 == @meters * 3000

  Int(@meters) * ms_per_meter
}

// One thing to play. It holds its forks, nearest first.
pub data Clap { at: Int, forks: List<Fork> }

pub fn Clap.is_accent(self) -> Bool { @forks.size > 1 }

// A clap sounds when its nearest fork does. Its other forks are too close behind that to play.
// The claims have their own copy of the gap, so that a slip in the constant is caught.
spec fn is_true_to_forks(clap: Clap) -> Bool {
  clap.forks.size > 0
    and clap.at == clap.forks[0].delay()
    and every fork in clap.forks { clap.at <= fork.delay() < clap.at + 150 }
}

spec fn are_playable(claps: [Clap]) -> Bool {
  every later in 0..claps.size {
    every earlier in 0..later { claps[later].at - claps[earlier].at >= 150 }
  }
}

pub type Bolt { pub readonly claps: List<Clap> }
  claim every clap in @claps { is_true_to_forks(clap) }
  claim are_playable(@claps)

// Unlike `Bolt.forks`, this can't run out of memory, so a type's claim can rest on it.
pub spec fn forks_of(bolt: Bolt) -> [Fork] { bolt.claps.flat_map(clap => clap.forks) }

// Works outward from the porch. A fork joins the latest clap if it's too close to that to play.
pub fn Bolt.new(forks: [Fork]) -> Bolt {
  // No fork is lost, repeated or made up.
  claim is_permutation(forks_of(result), forks)
  claim every clap in result.claps {
    any fork in forks { clap.at == fork.delay() }
  }

  nearest_first = forks.sorted_by(fork => fork.meters)
  var claps = List<Clap>()
  for i, fork in nearest_first {
    invariant claps.flat_map(clap => clap.forks) == nearest_first[..i]
    invariant every clap in claps { is_true_to_forks(clap) }
    invariant are_playable(claps)
    invariant if claps.size > 0 {
      i > 0 and claps[claps.size - 1].at <= nearest_first[i - 1].delay()
    }

    if claps.size > 0 and fork.delay() - claps[claps.size - 1].at < playable_gap {
      claps[claps.size - 1].forks.push(fork)
    } else {
      claps.push(Clap { at: fork.delay(), forks: [fork] })
    }
  }

  Bolt { claps }
}

// All of the bolt's forks, nearest first.
pub fn Bolt.forks(self) -> List<Fork> {
  claim result == forks_of(self)

  @claps.flat_map(clap => clap.forks)
}

// The same clap from further off. Its forks move together, so that an accent stays one.
fn Clap.slowed(self, speed: Speed) -> Clap {
  nearest = Int(@forks[0].meters)
  added = speed.stretch(nearest) - nearest
  Clap {
    at: @at + added * ms_per_meter,
    forks: @forks.map(fork => Fork { ..fork, meters: u16(fork.meters + added) }),
  }
}

// What a distance becomes at each speed, rounded down. The claims have their own copy of these
// figures, so that a slip in the table of speeds is caught.
spec fn distance_at(speed: Speed, meters: Int) -> Int {
  match speed {
    :quarter_faster => meters * 4 / 5
    :full => meters
    :two_thirds => meters + meters / 2
    :half => 2 * meters
  }
}

// Whether `slow` has just the forks of `clap`, with the nearest at its distance for this speed and
// the others as many meters behind that as they were.
spec fn is_further_off(clap: Clap, speed: Speed, slow: Clap) -> Bool {
  nearest = clap.forks[0].meters
  moved = distance_at(speed, nearest)
  slow.forks.size == clap.forks.size and every i in 0..clap.forks.size {
    slow.forks[i].meters - moved == clap.forks[i].meters - nearest
      and slow.forks[i].author == clap.forks[i].author
  }
}

// Whether `slow` is this bolt from further off, with no clap added, lost or split.
spec fn is_slowed(bolt: Bolt, speed: Speed, slow: Bolt) -> Bool {
  slow.claps.size == bolt.claps.size
    and every i in 0..bolt.claps.size { is_further_off(bolt.claps[i], speed, slow.claps[i]) }
}

// Whether `near` has just this bolt's forks, each at its distance for this speed. How they're
// merged follows from that, by the claims on every Bolt.
spec fn is_nearer(bolt: Bolt, speed: Speed, near: Bolt) -> Bool {
  is_permutation(
    forks_of(near),
    forks_of(bolt).map(fork => Fork { ..fork, meters: u16(distance_at(speed, fork.meters)) }),
  )
}

pub spec fn is_at_speed(bolt: Bolt, speed: Speed, heard: Bolt) -> Bool {
  if distance_at(speed, 1000) < 1000 {
    is_nearer(bolt, speed, heard)
  } else {
    is_slowed(bolt, speed, heard)
  }
}

// Forks that come nearer also come closer together, and may then be too close to play. So a faster
// bolt is merged afresh.
pub fn Bolt.at_speed(self, speed: Speed) -> Bolt {
  claim is_at_speed(self, speed, result)

  if speed.is_fast() {
    return Bolt(@forks().map(fork => Fork { ..fork, meters: u16(speed.stretch(fork.meters)) }))
  }

  Bolt { claps: @claps.map(clap => clap.slowed(speed)) }
}
