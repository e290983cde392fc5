import widgets/dialog
import ./session

pub view Paused() {
  <dialog.Dialog aria-label="Paused" on.close={session.resume()}>
    <div class="stack">
      <h2>"The storm holds its breath"</h2>
      <p class="muted">"You’ll be counted in, and this turn will start again."</p>
      <div class="row">
        <button class="primary" autofocus on.click={session.resume()}>"Resume"</button>
        <button class="ghost" on.click={session.leave()}>"Go inside"</button>
      </div>
    </div>
  </dialog.Dialog>
}
