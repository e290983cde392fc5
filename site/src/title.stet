// The first screen, which explains the game and offers a choice of storms.
import ./bests
import ./last_duet
import ./preferences { PreferencesButton }
import ./rehearsal
import ./session
import ./sharing { Invitation }
import ./weather { Weather }

pub view Title() {
  live weather = session.night.weather

  // Play is pinned in view. This brings the storms and the last duet out from behind it.
  task show_choices {
    loop {
      await next_draw()
      Window.scroll_into_view("below-play")
      await Window.wait_for(["resize"])
    }
  }

  <section class="title">
    <h1>"Drumming " <small>"With the"</small> " Thunder"</h1>
    <ol>
      <li>
        <b>"Read the bolt."</b>
        " Each bright fork sends a clap your way. Its sound crosses one ring a beat."
      </li>
      <li><b>"Meet the thunder."</b> " Strike your snare just as each clap reaches the porch."</li>
      <li><b>"Answer back."</b> " Play any rhythm, and the storm makes it the next bolt."</li>
    </ol>
    <div class="storms" role="group" aria-label="Storm">
      for choice in Weather.all {
        <button
          class="plain"
          aria-label={choice.title}
          aria-pressed={@weather == choice}
          on.click={session.show_title(choice)}
        >
          <b>{choice.title}</b>
          <small>"{choice.feel}, {choice.beats_per_minute()} bpm"</small>
          if bests.best(choice) is some(points) {
            <span class="best">"Best {points.with_commas()}"</span>
          }
        </button>
      }
    </div>
    if last_duet.performance is some(performance) {
      <button on.click={session.listen_to(performance)}>"Hear your last duet"</button>
    }
    <div class="pinned">
      <Invitation/>
      <div class="start">
        <button class="primary" autofocus on.click={session.start(@weather)}>"Play"</button>
        <button class="practice" on.click={rehearsal.offer_storm(@weather)}>"Practice"</button>
        <PreferencesButton/>
      </div>
    </div>
    <div id="below-play"></div>
    <p class="advice">
      "Turn your sound on. Drum with Space, any letter, or a tap on the map. The screen flashes once for each of twelve bolts."
    </p>
  </section>
}
