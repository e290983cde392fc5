// One exchange: the storm's bolt, the taps that met it, and the drummer's answer.
import json { Json }
import ./bolt { Bolt }
import ./composer { Twist }
import ./meeting { Meeting }

// How much the map shows of the sound on its way. With less to go on, a clap is worth more.
pub table Sight | title: Str           | hint: Str                                     | multiplier: Int {
  fronts        | "Sound in sight"     | "Strike as each spark lands on your drum."    | 1
  fading        | "Into the rain"      | "The sound fades from view. Follow it in."    | 2
  flash         | "By the flash alone" | "One ring is one beat. Count from the flash." | 3
}

pub Sight is Json

// What the storm does with each bolt of a night. Each new sight starts with a plain echo.
const twists: List<Twist> = [
  :echo, :echo, :flourish, :flam,
  :echo, :flourish, :flam, :mirror,
  :echo, :flourish, :mirror, :flourish,
]

pub const round_count = 12
pub const rounds_per_sight = 4
pub const count_in_beats = 4

pub type RoundIndex = Int where 0 <= it < round_count

pub fn twist_at(index: RoundIndex) -> Twist { twists[index] }
pub fn sight_at(index: RoundIndex) -> Sight { Sight.all[index / rounds_per_sight] }

// What a bolt was built from.
pub type Source = opening | answer | taps | silence

pub data Round {
  index: RoundIndex,
  source: Source,
  meeting: Meeting,
  // The strokes of the drummer's own turn, in milliseconds since it began.
  answer: List<Int> = [],
}

pub fn Round.bolt(self) -> read Bolt { @meeting.bolt }
pub fn Round.sight(self) -> Sight { sight_at(@index) }

// Nothing would come of an answer to the last bolt, so it doesn't get one.
pub fn Round.is_last(self) -> Bool { @index == round_count - 1 }

// What the next bolt is built from. That's the answer if the drummer gave one, and otherwise it's
// every tap that they made during the thunder, strays included.
pub fn Round.phrase(self) -> (Source, List<Int>) {
  if not @answer.is_empty() { return (:answer, @answer) }
  taps = @meeting.taps.map(tap => tap.at)
  (if taps.is_empty() { :silence } else { :taps }, taps)
}
