// The volume, the timing correction and the choices for practice, which are kept in this browser.
import icons { Icon }
import json { Json }
import storage
import widgets/dialog
import ./music { Note }
import ./round { Sight }
import ./speaker { Speaker }
import ./speed { Speed }
import ./timing { Correction, correction_limit }

type Volume = Int where 0 <= it <= 100

data Preferences {
  volume: Volume = 85,
  correction: Correction = 0,
  sight: Sight = :fronts,
  speed: Speed = :full,
}

// The correction is saved under its first name, so that earlier settings still open.
Preferences is Json { correction as "lag" }

live saved = storage.slot("preferences", Preferences {})

pub live volume: Int = @saved.value.volume
pub live correction: Correction = @saved.value.correction
pub live sight: Sight = @saved.value.sight
pub live speed: Speed = @saved.value.speed

pub fn set_sight(choice: Sight) { @saved.change(it => it.sight = choice) }
pub fn set_speed(choice: Speed) { @saved.change(it => it.speed = choice) }

// Returns false if that changed nothing. Another tab may have set it, without this one hearing.
pub fn set_correction(ms: Int) -> ignorable Bool {
  wanted: Correction = ms.clamp(-correction_limit, correction_limit)
  @saved.change(it => replace(edit it.correction, wanted) != wanted)
}

fn set_volume(percent: Int) { @saved.change(it => it.volume = percent.clamp(0, 100)) }

fn try_volume() {
  Speaker.wake()
  Speaker.set_volume(@volume)
  Speaker.play(Note { voice: :snare }, 0.0)
}

pub view Sliders() {
  <label>
    "Volume"
    <input
      type="range"
      min="0"
      max="100"
      step="5"
      value={@volume}
      on.input={set_volume(value)}
      on.change={try_volume()}
    />
  </label>
  <label>
    "Timing correction"
    <input
      type="range"
      min={-correction_limit}
      max={correction_limit}
      aria-describedby="correction"
      value={@correction}
      on.input={set_correction(value)}
    />
  </label>
  <small id="correction" class="correction muted">{correction_words(@correction)}</small>
}

fn correction_words(ms: Int) -> Text {
  if ms == 0 {
    return "None. Slide right if you’re always marked late, as with wireless headphones."
  }

  "Your taps count as {ms.abs()} ms {if ms > 0 { "earlier" } else { "later" }} than they arrive."
}

pub view PreferencesButton() {
  var is_open = false

  <button class="ghost" on.click={@is_open = true}>
    <Icon name={icons.sliders_horizontal}/>
    "Sound and timing"
  </button>
  if @is_open {
    <dialog.Dialog aria-label="Sound and timing" on.close={@is_open = false}>
      <div class="stack">
        <h2>"Sound and timing"</h2>
        <Sliders/>
        <button class="primary" on.click={@is_open = false}>"Done"</button>
      </div>
    </dialog.Dialog>
  }
}
