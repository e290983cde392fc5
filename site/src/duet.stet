// A night can be played again from its weather, its seed and the drummer's strokes, since the storm
// does the rest in reply.
import crc
import random
import ./composer { compose }
import ./night { Night }
import ./round { rounds_per_sight }
import ./weather { Weather }

// No night has this many milliseconds.
const longest_night = 200_000

// A link with more would be slow to play, and too long for most servers.
const most_strokes = 5000

// The strokes are in the order that they were played, in milliseconds since the first flash.
pub data Duet { weather: Weather, seed: u32, strokes: List<Int> }

pub fn of(night: Night) -> Duet {
  var strokes = List<Int>()
  for round in night.rounds() {
    flash = night.flash_time(round.index)
    for tap in round.meeting.taps { strokes.push(flash + tap.at) }
    for at in round.answer { strokes.push(flash + night.weather.turn() + at) }
  }

  Duet { weather: night.weather, seed: night.seed, strokes }
}

// A flawless drummer plays the bolts whose sound is in sight, and answers as the storm would.
pub fn demonstration(weather: Weather, seed: u32) -> Duet {
  var night = Night(weather, seed), rng = random.new(seed)
  for index in 0..rounds_per_sight {
    flash = night.flash_time(index)
    night.advance(flash)
    for at in night.round.bolt().claps.map(clap => clap.at) { night.strike(flash + at) }
    for clap in compose(weather, [], :echo, edit rng).claps {
      night.strike(flash + weather.turn() + clap.at)
    }
  }

  of(night)
}

pub fn Duet.fits_in_link(self) -> Bool { @strokes.size <= most_strokes }

// The form for a link is a checksum, a "_", and then such as "shower.7.1500.375". Each stroke is
// timed from the one before. The checksum comes first, so that it can't be cut off.
pub fn Duet.write(self) -> Text {
  proved require @fits_in_link()

  var text = "{@weather.name}.{@seed}", previous = 0
  for at in @strokes {
    text += ".{at - previous}"
    previous = at
  }

  "{checksum(text)}_{text}"
}

fn checksum(text: Str) -> Text { Int(crc.crc32(0, text)).hex(8) }

// The earliest links have no checksum, and people may still hold them.
pub fn parse(link: Str) -> Duet? {
  (first, rest) = link.cut('_')
  text = rest else return parse_unchecked(link)
  if first == checksum(text) { parse_unchecked(text) } else { none }
}

fn parse_unchecked(text: Str) -> Duet? {
  parts = text.split('.').list()
  if not (2 <= parts.size <= 2 + most_strokes) { return none }

  var strokes = List<Int>(), at = 0
  for part in parts[2..] {
    at = try at.checked_add(try part.to_int())
    if not (0 <= at <= longest_night) { return none }
    strokes.push(at)
  }

  Duet {
    weather: try Weather.from_name(parts[0]),
    seed: try u32.of(try parts[1].to_int()),
    strokes,
  }
}
