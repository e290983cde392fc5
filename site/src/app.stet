// A game in which a drummer on a porch trades phrases with a thunderstorm.
import ./hud { CountIn, Progress, Prompt }
import ./map { StormMap }
import ./session
import ./speaker { Speaker, WebAudio }

with Speaker = WebAudio {}

// Space and every letter strike the drum, so that both hands can play.
fn is_drum_key(event: KeyEvent) -> Bool {
  if event.ctrl or event.alt or event.meta { return false }
  event.key == " " or event.code.starts_with("Key")
}

fn press(event: KeyEvent) {
  if session.mode != :playing or not is_drum_key(event) { return }
  event.prevent_default()
  if not event.repeat { session.strike(event.time_stamp) }
}

view Page() {
  <main class="dark" on.keydown={press(event)}>
    <div class="scene">
      <StormMap/>
      if session.mode == :playing {
        <button
          class="drum-pad"
          aria-label="Strike the snare"
          autofocus
          on.pointerdown={if event.button == 0 { session.strike(event.time_stamp) }}
          on.keydown.enter={if not event.repeat { session.strike(event.time_stamp) }}
        ></button>
        <Progress/>
        <CountIn/>
      }
    </div>
    if session.mode == :playing {
      <Prompt/>
    } else {
      <button class="primary" on.click={session.start(:shower)}>"Play"</button>
    }
  </main>
}
