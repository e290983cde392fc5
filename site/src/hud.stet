// The figures and prompts that surround the map during a night.
import icons { Icon }
import ./caption { caption, hint }
import ./round { count_in_beats, round_count }
import ./score
import ./session
import ./staff { AnswerNotes, MeetingNotes, Staff }

pub view Progress() {
  live index = session.night.round.index
  live sight = session.night.round.sight()
  live earlier_points = session.night.earlier.sum(round => score.points(round))

  <header class="progress">
    <div>
      <p class="label">"Bolt {@index + 1} of {round_count}"</p>
      <h2 key={@sight.name}>{@sight.title}</h2>
      if not session.is_playback and session.night.turn() == :thunder {
        <p class="hint">{hint(session.night.round)}</p>
      }
    </div>
    <div class="points">
      <p class="label">
        if @sight.multiplier == 1 { "Points" } else { "Points ×{@sight.multiplier}" }
      </p>
      <p class="total">{(@earlier_points + score.points(session.night.round)).with_commas()}</p>
    </div>
    <button class="ghost icon" aria-label="Pause" on.click={session.pause()}>
      <Icon name={icons.pause}/>
    </button>
  </header>
}

pub view Prompt() {
  live turn = session.night.turn()
  live words = caption(session.night)

  <footer class="prompt" class.answering={@turn == :answer}>
    <div role="status">
      if session.is_playback {
        <h2>
          if @turn == :answer { "The drummer answers" } else { "The storm calls" }
        </h2>
        <p>"This is a recording."</p>
      } else if session.is_counting_in {
        <h2>"Get ready"</h2>
        <p>"Press Space or any letter, or tap the map."</p>
      } else {
        <h2>{@words.title}</h2>
        <p>{@words.detail}</p>
      }
    </div>
    <TurnStaff/>
  </footer>
}

view TurnStaff() {
  live weather = session.night.weather
  live is_running = not session.is_counting_in and session.night.turn() != :passing

  <Staff weather={@weather} now={if @is_running { session.night.in_turn() } else { none }}>
    if session.night.turn() == :answer {
      <AnswerNotes weather={@weather} strokes={session.night.round.answer}/>
    } else {
      <MeetingNotes
        weather={@weather}
        meeting={session.night.round.meeting}
        now={session.judged_since_flash}
        shows_coming={@is_running and session.night.round.sight() == :fronts}
      />
    }
  </Staff>
}

// The beats that are left before play begins.
pub view CountIn() {
  live beats_left =
    (session.plays_from - session.stage.clock).ceil_div(session.night.weather.beat())

  if 0 < @beats_left <= count_in_beats {
    <p class="count-in" key={@beats_left}>"{@beats_left}"</p>
  }
}
