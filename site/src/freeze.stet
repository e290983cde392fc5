// What someone did while the page was frozen reaches it after it has woken, and by then a pause or
// a summary is in the drum's place. A Space would press Resume, and a tap might press Go inside. So
// those keys and taps are dropped.
import browser

// When the page woke, on the clock that stamps events. It's none once a later one has come.
var woke_at: F64? = none

// A new event is stamped with the time now.
pub fn wake() { @woke_at = Event("wake").time_stamp }

task drop_backlog {
  run while @woke_at is not none

  window.on_keydown(event => drop_if_stale(event), capture: true)
  window.on_pointerdown(event => drop_if_stale(event), capture: true)
  window.on_mousedown(event => drop_if_stale(event), capture: true)
  window.on_click(event => drop_if_stale(event), capture: true)
  window.on_touchstart(event => drop_if_stale(event), capture: true, passive: false)
  await until @woke_at is none
}

fn drop_if_stale(event: Event) {
  if @woke_at is some(time) and event.time_stamp < time {
    event.prevent_default()
    event.stop_immediate_propagation()
  } else {
    @woke_at = none
  }
}
