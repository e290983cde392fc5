// The kinds of storm, and the grid that each one plays on. Sound crosses one ring of the map in one
// beat, so a tempo is just a distance between rings.
import json { Json }
import ./bolt { ms_per_meter }

// `steps` is how many ways a beat is divided, and `flourishes` is how many forks of its own the
// storm adds when it decorates a phrase.
pub table Weather | title: Str       | feel: Str          | ring_meters: Int | steps: Int | flourishes: Int {
  shower          | "Summer shower"  | "Easy eighths"     | 250              | 2          | 1
  squall          | "Rolling squall" | "Swung triplets"   | 300              | 3          | 2
  tempest         | "Tempest"        | "Quick sixteenths" | 240              | 4          | 3
}

pub Weather is Json

// A phrase lies between these rings. The space inside the first gives time to read the bolt.
pub const first_ring = 2
pub const last_ring = 7

// The storm has this many beats, and then the drummer has as many.
pub const beats_per_turn = 8

// A tap still belongs to a phrase if it's up to this many milliseconds outside those rings.
pub const margin = 300

pub fn Weather.beat(self) -> Int { @ring_meters * ms_per_meter }
pub fn Weather.turn(self) -> Int { @beat() * beats_per_turn }
pub fn Weather.step_meters(self) -> Int { @ring_meters / @steps }
pub fn Weather.beats_per_minute(self) -> Int { (60_000 + @beat() / 2) / @beat() }

// Whether the storm hears a tap that comes this long after the start of a turn.
pub fn Weather.is_listening(self, at: Int) -> Bool {
  first_ring * @beat() - margin <= at <= last_ring * @beat() + margin
}

// The grid has no rounding in it, and every phrase fits in its turn.
claim every weather: Weather { weather.step_meters() * weather.steps == weather.ring_meters }
claim every weather: Weather { last_ring * weather.beat() + margin < weather.turn() }
