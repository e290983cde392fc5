// What a night or a practice has to show at this moment. The map draws either from this alone.
import ./bolt { Bolt }
import ./meeting { Meeting }
import ./round { RoundIndex, Sight }
import ./tempo { Tempo }

// `plays_from` and `flash_time` are times on the stage's clock.
pub data Scene {
  tempo: Tempo,
  sight: Sight,
  // These two give the bolt its shape.
  seed: u32,
  index: RoundIndex,
  // The bolt is as it is at full speed, and the meeting has it as it's heard.
  bolt: read Bolt,
  meeting: read Meeting,
  // When the latest count-in ends.
  plays_from: Int,
  flash_time: Int,
  since_flash: Int,
}
