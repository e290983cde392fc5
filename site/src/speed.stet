// How fast a bolt is practiced. Sound has only one speed, so a slower storm is one that's further
// off, and a faster one is nearer.
import json { Json }

// `tenths` is how far off the storm is, in tenths of its usual distance. `phrase` ends a sentence.
pub table Speed  | title: Str         | phrase: Str        | tenths: Int {
  quarter_faster | "A quarter faster" | "a quarter faster" | 8
  full           | "Full speed"       | "at full speed"    | 10
  two_thirds     | "Two thirds"       | "at two thirds"    | 15
  half           | "Half speed"       | "at half speed"    | 20
}

pub Speed is Json

// What a distance or a time at full speed becomes, rounded down.
pub fn Speed.stretch(self, amount: Int) -> Int { amount * @tenths / 10 }

pub fn Speed.is_fast(self) -> Bool { @tenths < Speed.full.tenths }
pub fn Speed.is_slow(self) -> Bool { @tenths > Speed.full.tenths }

// The table goes from the fastest to the slowest.
pub fn Speed.slower(self) -> Speed { Speed.all[min(Int(self) + 1, Speed.all.size - 1)] }
pub fn Speed.faster(self) -> Speed { Speed.all[max(Int(self) - 1, 0)] }
