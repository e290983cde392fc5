// The sight and the speed to practice with.
import widgets/dialog
import ./rehearsal
import ./round { Sight }
import ./speed { Speed }

pub view BeforePractice() {
  live lessons = rehearsal.practice.lessons

  <dialog.Dialog aria-label="Choose how to practice" on.close={rehearsal.leave()}>
    <div class="stack">
      <h2>
        if @lessons is [only] {
          "Practice bolt {only.index + 1}"
        } else {
          "Practice {@lessons.size} bolts"
        }
      </h2>
      <p class="muted">
        "A bolt comes again until you meet every clap with no stray, at your speed."
      </p>
      <Choices/>
      <div class="row">
        <button class="primary" autofocus on.click={rehearsal.count_in()}>"Start"</button>
        <button class="ghost" on.click={rehearsal.leave()}>"Cancel"</button>
      </div>
    </div>
  </dialog.Dialog>
}

pub view Choices() {
  <div class="choice" role="group" aria-label="Sight">
    <span aria-hidden="true">"Sight"</span>
    for sight in Sight.all {
      <button
        class="plain"
        aria-pressed={rehearsal.sight == sight}
        on.click={rehearsal.choose_sight(sight)}
      >
        {sight.title}
      </button>
    }
  </div>
  <div class="choice speeds" role="group" aria-label="Speed">
    <span aria-hidden="true">"Speed"</span>
    for speed in Speed.all {
      <button
        class="plain"
        aria-pressed={rehearsal.practice.chosen == speed}
        on.click={rehearsal.choose_speed(speed)}
      >
        {speed.title}
      </button>
    }
  </div>
}
