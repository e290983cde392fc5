// A game in which a drummer on a porch trades phrases with a thunderstorm.
import ./bests
import ./hud { CountIn, Progress, Prompt }
import ./last_duet
import ./map { StormMap }
import ./pause { Paused }
import ./session
import ./speaker { Speaker, WebAudio }
import ./summary { Summary }
import ./title { Title }

with Speaker = WebAudio {}

// Only a finished night of the drummer's own changes a best or the last duet.
claim never uses bests.record except [session.save_night]
claim never uses last_duet.keep except [session.save_night]

// Every key that types a character strikes the drum, so that both hands can play on any layout. So
// does one in a letter's place, which may be a dead key or type two characters.
fn is_drum_key(event: KeyEvent) -> Bool {
  if event.ctrl or event.alt or event.meta { return false }
  event.key.char_count() == 1 or event.code.starts_with("Key")
}

fn press(event: KeyEvent) {
  if session.mode != :playing { return }
  if event.key == "Escape" {
    event.prevent_default()
    if not event.repeat { session.pause() }
  } else if is_drum_key(event) and not session.is_playback {
    event.prevent_default()
    if not event.repeat { session.strike(event.time_stamp) }
  }
}

view Page() {
  live is_on_porch = session.mode is :playing | :paused

  <main class="dark" on.keydown={press(event)}>
    <div class="scene">
      <StormMap/>
      if @is_on_porch {
        if not session.is_playback { <DrumPad/> }
        <Progress/>
        <CountIn/>
      }
    </div>
    match session.mode {
      :title => <Title/>
      :playing | :paused => <Prompt/>
      :finished => <Summary night={session.night}/>
    }
    if session.mode == :paused { <Paused/> }
  </main>
}

// The whole map is a button. It sounds on the way down, as a drum does, and not on the click.
view DrumPad() {
  <button
    class="drum-pad"
    aria-label="Strike the snare"
    autofocus={session.mode == :playing}
    on.pointerdown={if event.button == 0 { session.strike(event.time_stamp) }}
    on.keydown.enter={if not event.repeat { session.strike(event.time_stamp) }}
  ></button>
}
