import widgets/dialog
import ./choices { Choices }
import ./preferences { Sliders }
import ./rehearsal
import ./session

pub view Paused() {
  <PauseDialog on.close={session.resume()}>
    <p class="muted">"This turn will start again after a count-in."</p>
    <Sliders/>
    <div class="row">
      <button class="primary" autofocus on.click={session.resume()}>"Resume"</button>
      if session.is_playback {
        <button on.click={session.skip_to_end()}>"Skip to the end"</button>
      }
      <button class="ghost" on.click={session.show_title(session.night.weather)}>
        "Go inside"
      </button>
    </div>
  </PauseDialog>
}

pub view PracticePaused() {
  live number = rehearsal.practice.lesson().index + 1
  live speed = rehearsal.practice.current.tempo.speed

  <PauseDialog on.close={rehearsal.count_in()}>
    <Sliders/>
    <Choices/>
    <p class="muted">"Bolt {@number} will start again {@speed.phrase}, after a count-in."</p>
    <div class="row">
      <button class="primary" autofocus on.click={rehearsal.count_in()}>"Resume"</button>
      <button on.click={rehearsal.skip()}>"Skip this bolt"</button>
      <button class="ghost" on.click={rehearsal.finish()}>"Finish"</button>
    </div>
  </PauseDialog>
}

// An Escape that's still held down would otherwise close the pause that it has just opened.
view PauseDialog(on.close, children: view()) {
  <dialog.Dialog
    aria-label="Paused"
    on.close={on.close()}
    on.keydown.escape={if event.repeat { event.prevent_default() }}
  >
    <div class="stack">
      <h2>"The storm holds its breath"</h2>
      children()
    </div>
  </dialog.Dialog>
}
