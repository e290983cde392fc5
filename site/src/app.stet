// A game in which a drummer on a porch trades phrases with a thunderstorm.
import ./bests
import ./choices { BeforePractice }
import ./conductor
import ./hud { CountIn, PracticeProgress, PracticePrompt, Progress, Prompt }
import ./last_duet
import ./map { StormMap }
import ./pause { Paused, PracticePaused }
import ./rehearsal
import ./report { Report }
import ./session
import ./speaker { Speaker, WebAudio }
import ./summary { Summary }
import ./title { Title }

with Speaker = WebAudio {}

// Only a finished night of the drummer's own changes a best or the last duet.
claim never uses bests.record except [session.save_night]
claim never uses last_duet.keep except [session.save_night]

// No stroke of the drummer's gets around the conductor's claims about time stamps and freezes.
claim never uses session.take_stroke except [conductor.strike]
claim never uses rehearsal.take_stroke except [conductor.strike]

// Every key that types a character strikes the drum, so that both hands can play on any layout. So
// does one in a letter's place, which may be a dead key or type two characters.
fn is_drum_key(event: KeyEvent) -> Bool {
  if event.ctrl or event.alt or event.meta { return false }
  event.key.char_count() == 1 or event.code.starts_with("Key")
}

fn press(event: KeyEvent) {
  if not conductor.is_playing { return }
  if event.key == "Escape" {
    event.prevent_default()
    if not event.repeat { conductor.pause() }
  } else if is_drum_key(event) and conductor.has_drum {
    event.prevent_default()
    if not event.repeat { conductor.strike(event.time_stamp) }
  }
}

view Page() {
  <main class="dark" on.keydown={press(event)}>
    <div class="scene">
      <StormMap/>
      if conductor.is_playing or conductor.is_paused {
        if conductor.has_drum { <DrumPad/> }
        if rehearsal.has_screen { <PracticeProgress/> } else { <Progress/> }
        <CountIn/>
      }
    </div>
    if rehearsal.mode == :finished {
      <Report practice={rehearsal.practice}/>
    } else if rehearsal.has_screen {
      <PracticePrompt/>
    } else {
      match session.mode {
        :title => <Title/>
        :playing | :paused => <Prompt/>
        :finished => <Summary night={session.night}/>
      }
    }
    if session.mode == :paused { <Paused/> }
    if rehearsal.mode == :choosing { <BeforePractice/> }
    if rehearsal.mode == :paused { <PracticePaused/> }
  </main>
}

// The whole map is a button. It sounds on the way down, as a drum does, and not on the click.
view DrumPad() {
  <button
    class="drum-pad"
    aria-label="Strike the snare"
    autofocus={conductor.is_playing}
    on.pointerdown={if event.button == 0 { conductor.strike(event.time_stamp) }}
    on.keydown.enter={if not event.repeat { conductor.strike(event.time_stamp) }}
  ></button>
}
