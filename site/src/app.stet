// A game in which a drummer on a porch trades phrases with a thunderstorm.
import ./map { StormMap }
import ./session

view Page() {
  <main class="dark">
    <div class="scene"><StormMap/></div>
    if session.mode != :playing {
      <button class="primary" on.click={session.start(:shower)}>"Play"</button>
    }
  </main>
}
