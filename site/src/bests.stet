// The most points that this browser has seen in each kind of storm.
import json { Json }
import storage
import ./weather { Weather }

data Bests { by_weather: Map<Text, Int> = Map() }
Bests is Json

live saved = storage.slot("bests", Bests {})

pub fn best(weather: Weather) -> Int? { @saved.value.by_weather.get(weather.name) }

// Returns true if these points are a new best.
pub fn record(weather: Weather, points: Int) -> Bool {
  @saved.change(it => {
    is_best = points > (it.by_weather.get(weather.name) else 0)
    if is_best { it.by_weather[weather.name] = points }
    is_best
  })
}
