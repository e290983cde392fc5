// The last duet that was played in this browser, whatever its storm.
import json { Json }
import storage
import ./duet { Duet }

// It's written as it is in a link, so the checksum finds any damage.
data LastDuet { written: Text = "" }
LastDuet is Json

live saved = storage.slot("last-duet", LastDuet {})

pub live performance: Duet? = duet.parse(@saved.value.written)

// A night with no strokes, or with too many for a link, replaces nothing.
pub fn keep(played: Duet) {
  if played.strokes.is_empty() or not played.fits_in_link() { return }
  @saved.set(LastDuet { written: played.write() })
}
