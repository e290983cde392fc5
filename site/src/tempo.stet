// A storm at one of the speeds of practice. Its rings move in or out, and sound still crosses one a
// beat.
import ./bolt { Bolt, is_at_speed, ms_per_meter }
import ./composer { can_be_met }
import ./speed { Speed }
import ./weather { Weather, beats_per_turn, first_ring, last_ring, margin }

pub data Tempo { weather: Weather, speed: Speed = :full }

pub fn Tempo.ring_meters(self) -> Int { @speed.stretch(@weather.ring_meters) }
pub fn Tempo.beat(self) -> Int { @ring_meters() * ms_per_meter }
pub fn Tempo.turn(self) -> Int { @beat() * beats_per_turn }

// Whether the storm hears a tap that comes this long after the flash.
pub fn Tempo.is_listening(self, at: Int) -> Bool {
  claim result == match @speed {
    :quarter_faster =>
      8 * @weather.beat() <= 5 * (at + 300) and 5 * (at - 300) <= 28 * @weather.beat()
    :full => @weather.is_listening(at)
    :two_thirds => 3 * @weather.beat() - 450 <= at and 2 * (at - 450) <= 21 * @weather.beat()
    :half => 4 * @weather.beat() - 600 <= at <= 14 * @weather.beat() + 600
  }

  slack = if @speed.is_slow() { @speed.stretch(margin) } else { margin }
  first_ring * @beat() - slack <= at <= last_ring * @beat() + slack
}

// Whether the storm is listening for the whole time that each clap is in reach.
pub spec fn is_fair(tempo: Tempo, bolt: Bolt) -> Bool {
  every clap in bolt.claps {
    tempo.is_listening(clap.at - 140) and tempo.is_listening(clap.at + 140)
  }
}

pub proof fn claps_can_be_met(tempo: Tempo, bolt: Bolt, heard: Bolt) {
  require can_be_met(tempo.weather, bolt) and is_at_speed(bolt, tempo.speed, heard)
  claim is_fair(tempo, heard)
}

// A tap that counts arrives before its try is over, even if it's as late as can be corrected.
claim every tempo: Tempo { not tempo.is_listening(tempo.turn() - 200) }
