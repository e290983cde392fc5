// Matches the drummer's taps to one bolt's claps. Times are in milliseconds since the flash.
import ./bolt { Bolt, playable_gap }

// A tap can meet a clap that's up to this far from it. That's less than the gap between claps, so a
// tap that's right on one clap can't be taken for a late try at the one before.
pub const reach = 140
claim reach == 140 and reach < playable_gap

// A tap has room for only one clap, which it names by its position. A stray has none.
pub data Tap { at: Int, clap: Size? }

spec fn is_in_order(earlier: Tap, later: Tap) -> Bool {
  match (earlier.clap, later.clap) {
    (some(first), some(second)) => first < second
    else => true
  }
}

pub type Meeting {
  pub readonly bolt: Bolt,
  pub readonly taps: List<Tap> = [],
  // The claps before this one have been met or passed over.
  pub readonly first_open: Size = 0,
}
  claim @first_open <= @bolt.claps.size
  claim @taps.count(tap => tap.clap is not none) <= @first_open
  // Later taps meet later claps, so no clap is met twice.
  claim every later in 0..@taps.size {
    every earlier in 0..later { is_in_order(@taps[earlier], @taps[later]) }
  }
  claim every tap in @taps {
    if tap.clap is some(clap) {
      clap < @first_open and -reach <= tap.at - @bolt.claps[clap].at <= reach
    }
  }

pub fn Meeting.new(take bolt: Bolt) -> Meeting { Meeting { bolt } }

spec fn Meeting.can_meet(self, clap: Int, at: Int) -> Bool {
  @first_open <= clap < @bolt.claps.size and -reach <= at - @bolt.claps[clap].at <= reach
}

// Gives the tap the earliest open clap in reach. If it took the nearest instead, someone who's
// always a little late would skip a clap in every quick run.
pub fn Meeting.tap(edit self, at: Int) -> ignorable Tap {
  claim result.at == at and @taps == old @taps + [result] and @bolt == old @bolt
  claim match result.clap {
    some(met) => (old self).can_meet(met, at)
      and @first_open == met + 1
      and every clap in 0..met { not (old self).can_meet(clap, at) }
    none => @first_open == old @first_open
      and every clap in 0..@bolt.claps.size { not (old self).can_meet(clap, at) }
  }

  // Someone who taps exactly on an open clap is never given another one, or a stray.
  claim every clap in (old @first_open)..@bolt.claps.size {
    if @bolt.claps[clap].at == at { result.clap == clap }
  }

  tap = Tap { at, clap: @open_clap_near(at) }
  if tap.clap is some(met) { @first_open = met + 1 }
  @taps.push(tap)
  tap
}

fn Meeting.open_clap_near(self, at: Int) -> Size? {
  for clap in @first_open..@bolt.claps.size {
    due = @bolt.claps[clap].at
    if due - reach <= at <= due + reach { return clap }
  }

  none
}

// How late a tap was for its clap. It's negative if the tap was early, and none for a stray.
pub fn Meeting.lateness(self, tap: Tap) -> Int? { tap.at - @bolt.claps[try tap.clap].at }

pub type Fate = coming | met(lateness: Int) | missed

pub fn Meeting.fate(self, clap: Size, now: Int) -> Fate {
  claim match result {
    :met(lateness) => any tap in @taps {
      tap.clap == clap and lateness == tap.at - @bolt.claps[clap].at
    }
    else => every tap in @taps { tap.clap != clap }
  }

  // A clap is never called missed while a tap could still meet it, or coming once none could.
  claim (result == :coming) == @can_meet(clap, max(now, @bolt.claps[clap].at))

  due = @bolt.claps[clap].at
  if @taps.first_where(tap => tap.clap == clap) is some(tap) { return :met(tap.at - due) }
  if clap < @first_open or now > due + reach { :missed } else { :coming }
}

pub fn Meeting.met_count(self) -> Int {
  claim result <= @bolt.claps.size

  @taps.count(tap => tap.clap is not none)
}

pub fn Meeting.stray_count(self) -> Int { @taps.count(tap => tap.clap is none) }

// Whether every clap was met, with no stray.
pub fn Meeting.is_clean(self) -> Bool {
  claim result == is_flawless(self)

  @taps.all(tap => tap.clap is not none)
    and every clap in 0..@bolt.claps.size { @taps.any(tap => tap.clap == clap) }
}

pub spec fn is_flawless(meeting: Meeting) -> Bool {
  (every clap in 0..meeting.bolt.claps.size {
    any tap in meeting.taps { tap.clap == clap }
  }) and every tap in meeting.taps { tap.clap is not none }
}

// Whether each tap came just `late` after a clap, and no two after the same one. This goes by the
// taps' times, and not by the claps that they were given.
pub spec fn is_steady(meeting: Meeting, late: Int) -> Bool {
  (every tap in meeting.taps {
    any clap in meeting.bolt.claps { tap.at == clap.at + late }
  }) and every i in 1..meeting.taps.size { meeting.taps[i - 1].at < meeting.taps[i].at }
}

// A steady drummer who has met every clap with no stray was given just the claps that they meant.
pub proof fn is_matched_as_meant(meeting: Meeting, late: Int) {
  require is_steady(meeting, late)
  claim if is_flawless(meeting) {
    every tap in meeting.taps { meeting.lateness(tap) == late }
  }

  if not is_flawless(meeting) { return }
  (taps, claps) = (meeting.taps, meeting.bolt.claps)
  prove every i in 0..taps.size { taps[i].clap == i and taps[i].at >= claps[i].at + late } by {
    count_forward(meeting, late, i)
  }

  // There are as many taps as claps, so none can have been meant for a later one either.
  prove taps.size == claps.size
  prove every i in 0..taps.size { taps[i].at <= claps[i].at + late } by {
    count_back(meeting, late, i)
  }
}

// The taps before this one have used up as many claps, both as they were given and as meant.
proof fn count_forward(meeting: Meeting, late: Int, i: Int) {
  require is_flawless(meeting) and is_steady(meeting, late) and 0 <= i < meeting.taps.size
  claim meeting.taps[i].clap == i and meeting.taps[i].at >= meeting.bolt.claps[i].at + late

  if i > 0 { count_forward(meeting, late, i - 1) }
  prove any tap in meeting.taps { tap.clap == i }
}

// So have the taps after it.
proof fn count_back(meeting: Meeting, late: Int, i: Int) {
  require is_steady(meeting, late) and 0 <= i < meeting.taps.size == meeting.bolt.claps.size
  claim meeting.taps[i].at <= meeting.bolt.claps[i].at + late

  if i + 1 < meeting.taps.size { count_back(meeting, late, i + 1) }
}
