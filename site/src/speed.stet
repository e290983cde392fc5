// How fast a bolt is practiced. Sound can't be slowed, so a slower storm is one that's further off.
import json { Json }

// `halves` is how far off the storm is, in halves of its usual distance. `phrase` suits a sentence.
pub table Speed | title: Str   | phrase: Str  | halves: Int {
  full          | "Full speed" | "full speed" | 2
  two_thirds    | "Two thirds" | "two thirds" | 3
  half          | "Half speed" | "half speed" | 4
}

pub Speed is Json

// What a distance or a time at full speed becomes, rounded down.
pub fn Speed.stretch(self, amount: Int) -> Int { amount * @halves / 2 }

pub fn Speed.slower(self) -> Speed {
  if self == :full { :two_thirds } else { :half }
}

pub fn Speed.faster(self) -> Speed {
  if self == :half { :two_thirds } else { :full }
}
