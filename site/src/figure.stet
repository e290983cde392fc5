// Gives a bolt its shape. Each fork's distance from the drum is fixed by the rules, and the rest is
// free to look like lightning.
import random { Rng }
import ./bolt { Bolt, Clap, Fork }
import ./point { Point, path, polar, traveled }
import ./round { RoundIndex }
import ./speed { Speed }
import ./weather { Weather }

// The trunk comes out of the clouds at this distance, which is off the top of the map.
const cloud_radius = 1150.0

// No branch leaves the trunk farther off than this, so that all of them are seen to.
const highest_root = 820.0

// However much room there is, a bolt reaches no farther than this to each side of the drum.
pub const full_half_width = 520.0

// The gap between the tips of an accent's forks.
const twin_spacing = 30.0

// The circle around an accent, which has to hold all of its forks and no others.
pub const circle_radius = 54.0

// Other forks keep this far from the middle of a circle where there's room, to be clearly outside.
const elbow_room = 72.0

// The bright end of a fork. `clap` is the position of the clap that it's part of, and the nearest
// of a clap's forks leads it. An accent's circle is drawn around its lead.
pub data Tip { place: Point, fork: Fork, clap: Size, is_lead: Bool, has_circle: Bool }

// The first three are SVG paths. Twigs are too faint to make a sound.
pub data Figure { trunk: Text = "", branches: Text = "", twigs: Text = "", tips: List<Tip> = [] }

// Which side of the trunk a clap comes from, as -1, 0 or 1. The nearest ends the trunk itself.
pub fn side_of(clap: Size) -> F64 {
  if clap == 0 { 0.0 } else if clap % 2 == 0 { -1.0 } else { 1.0 }
}

// A round's bolt has the same shape whenever it's drawn at the same width, whatever the speed. If
// the speed merges its forks differently, that holds out to the first clap that's changed.
pub fn of(
  weather: Weather,
  seed: u32,
  index: RoundIndex,
  bolt: Bolt,
  half_width: F64,
  speed: Speed = :full,
) -> Figure {
  var rng = random.new(Int(seed) + index)
  draw(bolt, weather.beat(), half_width, edit rng, speed: speed)
}

// Keeps every tip within `half_width` of the middle of the map. There's one limb for each clap
// that's heard at this speed. It's laid out for its forks' distances at full speed, so that the
// shape doesn't change, and only the tips that are shown have their distances at this speed.
fn draw(bolt: Bolt, beat: Int, half_width: F64, edit rng: Rng, speed: Speed = :full) -> Figure {
  nearest = bolt.claps.first() else return Figure {}
  source = Point { x: half_width * between(-0.5, 0.5, edit rng), y: -cloud_radius }
  foot = polar(traveled(nearest.at, beat), between(-0.25, 0.25, edit rng))
  trunk = jagged(source, foot, 6, 0.13, edit rng)

  var figure = Figure { trunk: path(trunk), twigs: twigs(trunk, 9, edit rng) }
  var laid_out = List<Tip>()
  heard = bolt.at_speed(speed).claps
  for index, forks in group_like(heard, bolt.forks()) {
    var limb = trunk
    if index > 0 {
      end = find_place(laid_out, forks, index, beat, half_width, speed.is_fast(), edit rng)
      limb = branch(trunk, end, edit rng)
      figure.branches += path(limb)
      figure.twigs += twigs(limb, 3, edit rng)
    }

    laid_out.append(tips_at(limb[limb.size - 1], forks, index, beat))
    figure.add_tips(limb, heard[index].forks, index, speed.stretch(beat), edit rng)
  }

  figure
}

// Deals these forks out in order, so that each group has as many as one of the claps. No speed
// changes the order of a bolt's forks.
fn group_like(claps: [Clap], forks: [Fork]) -> List<List<Fork>> {
  var groups = List<List<Fork>>(), rest = forks
  for clap in claps {
    groups.push(rest[..clap.forks.size])
    rest = rest[clap.forks.size..]
  }

  groups
}

// Where a clap's limb ends. That's anywhere well out on its own side of the trunk, unless it would
// crowd a circle there. Then it's the nearest place on that side that doesn't, or else the
// roomiest.
fn find_place(
  tips: [Tip],
  forks: [Fork],
  index: Size,
  beat: Int,
  half_width: F64,
  may_cross: Bool,
  edit rng: Rng,
) -> Point {
  radius = traveled(forks[0].delay(), beat)
  widest = min(0.92 * radius, half_width - 2.0 * twin_spacing)
  wanted = min(0.72 * radius, widest) * between(0.5, 1.0, edit rng)
  others = List.filled_by(17, step => widest * F64(step) / 16.0).sorted_by(x => (x - wanted).abs())
  offsets = [wanted] + others

  var best = Point {}, most_room = -1.0
  for side in [side_of(index), -side_of(index)] {
    for x in offsets {
      place = polar(radius, side * (x / radius).asin())
      room = room_between(tips, tips_at(place, forks, index, beat))
      if room >= elbow_room { return place }
      if room > most_room { (best, most_room) = (place, room) }
    }

    // A faster roll's accents are deeper, and may fill a side of a narrow map. Only then does a
    // limb cross over. The extra unit allows for the rounding of its distance.
    if not may_cross or most_room > circle_radius + 1.0 { break }
  }

  best
}

// How close the tips of either group come to the middle of a circle in the other.
fn room_between(first: [Tip], second: [Tip]) -> F64 {
  min(room_around(first, second), room_around(second, first))
}

fn room_around(circled: [Tip], others: [Tip]) -> F64 {
  var room = elbow_room
  for lead in circled.filter(tip => tip.has_circle) {
    for other in others { room = min(room, (other.place - lead.place).radius()) }
  }

  room
}

// A limb that leaves the trunk, and ends at this place.
fn branch(trunk: [Point], end: Point, edit rng: Rng) -> List<Point> {
  root_radius = min(end.radius() + 70.0 + 0.4 * end.x.abs(), highest_root)
  root = trunk.last_where(point => point.radius() >= root_radius) else trunk[0]
  jagged(root, end, 5, 0.16, edit rng)
}

// A clap's first fork ends its limb. An accent's other forks split off just before that.
fn Figure.add_tips(edit self, limb: [Point], forks: [Fork], index: Size, beat: Int, edit rng: Rng) {
  end = limb[limb.size - 1]
  split = limb.last_where(point => (point - end).radius() > 2.0 * twin_spacing) else limb[0]
  for tip in tips_at(end, forks, index, beat) {
    if not tip.is_lead {
      @branches += path(jagged(split, tip.place, 3, 0.16, edit rng))
    }

    @tips.push(tip)
  }
}

// The tips of one clap's forks, whose limb ends at this place.
fn tips_at(end: Point, forks: [Fork], index: Size, beat: Int) -> List<Tip> {
  List.filled_by(forks.size, nth => {
    fork = forks[nth]
    radius = traveled(fork.delay(), beat)
    place = polar(radius, end.bearing() + twin_offset(nth) / radius)
    Tip { place, fork, clap: index, is_lead: nth == 0, has_circle: nth == 0 and forks.size > 1 }
  })
}

// An accent's tips go to each side in turn, and crowd together to stay in their circle.
fn twin_offset(nth: Size) -> F64 {
  if nth == 0 { return 0.0 }
  side_of(nth) * twin_spacing * (1.5 - 0.5 / F64((nth + 1) / 2))
}

fn twigs(limb: [Point], count: Size, edit rng: Rng) -> Text {
  var paths = ""
  heading = (limb[limb.size - 1] - limb[0]).bearing()
  for root in rng.sample(limb[..limb.size * 3 / 4], count) {
    end = root + polar(between(35.0, 110.0, edit rng), heading + between(-1.1, 1.1, edit rng))
    paths += path(jagged(root, end, 3, 0.22, edit rng))
  }

  paths
}

// Breaks a line in the middle and pushes the break aside, then does the same to each half.
fn jagged(from: Point, to: Point, depth: Size, roughness: F64, edit rng: Rng) -> List<Point> {
  var points: List<Point> = [from, to]
  for level in 0..depth {
    // The small kinks are sharper than the large bends.
    push = roughness * (0.6 + 0.35 * F64(level))
    var finer: List<Point> = [from]
    for i in 1..points.size {
      (start, end) = (points[i - 1], points[i])
      aside = (end - start).turned_left() * between(-push, push, edit rng)
      finer.extend([(start + end) / 2.0 + aside, end])
    }

    points = finer
  }

  points
}

fn between(low: F64, high: F64, edit rng: Rng) -> F64 { low + (high - low) * rng.float() }
