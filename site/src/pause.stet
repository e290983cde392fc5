import widgets/dialog
import ./preferences { Sliders }
import ./session

// An Escape that's still held down would otherwise close the pause that it has just opened.
pub view Paused() {
  <dialog.Dialog
    aria-label="Paused"
    on.close={session.resume()}
    on.keydown.escape={if event.repeat { event.prevent_default() }}
  >
    <div class="stack">
      <h2>"The storm holds its breath"</h2>
      <p class="muted">"This turn will start again after a count-in."</p>
      <Sliders/>
      <div class="row">
        <button class="primary" autofocus on.click={session.resume()}>"Resume"</button>
        if session.is_playback {
          <button on.click={session.skip_to_end()}>"Skip to the end"</button>
        }
        <button class="ghost" on.click={session.show_title(session.night.weather)}>
          "Go inside"
        </button>
      </div>
    </div>
  </dialog.Dialog>
}
