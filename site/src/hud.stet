// The figures and prompts that surround the map during a night or a practice.
import icons { Icon }
import ./caption { Caption, between_tries, caption, hint }
import ./conductor
import ./rehearsal
import ./round { count_in_beats, round_count }
import ./score
import ./session
import ./staff { AnswerNotes, MeetingNotes, Staff }

const get_ready = Caption {
  title: "Get ready",
  detail: "Press Space or any letter, or tap the map.",
}

pub view Progress() {
  live index = session.night.round.index
  live sight = session.night.round.sight()
  live earlier_points = session.night.earlier.sum(round => score.points(round))

  <header class="progress">
    <div>
      <p class="label">"Bolt {@index + 1} of {round_count}"</p>
      <h2 key={@sight.name}>{@sight.title}</h2>
      if not session.is_playback and session.night.turn() == :thunder {
        <p class="hint">{hint(session.night.round.bolt(), @sight)}</p>
      }
    </div>
    <div class="points">
      <p class="label">
        if @sight.multiplier == 1 { "Points" } else { "Points ×{@sight.multiplier}" }
      </p>
      <p class="total">{(@earlier_points + score.points(session.night.round)).with_commas()}</p>
    </div>
    <PauseButton/>
  </header>
}

pub view PracticeProgress() {
  live speed = rehearsal.practice.current.tempo.speed

  <header class="progress practice">
    <div>
      <p class="label">"Bolt {rehearsal.practice.lesson().index + 1}"</p>
      <h2>{rehearsal.sight.title}</h2>
    </div>
    <div class="points">
      <p class="label">"Practice"</p>
      <h2 class="speed" key={@speed.name}>{@speed.title}</h2>
    </div>
    <PauseButton/>
    <p class="hint">{hint(rehearsal.practice.current.meeting.bolt, rehearsal.sight)}</p>
  </header>
}

view PauseButton() {
  <button class="ghost icon" aria-label="Pause" on.click={conductor.pause()}>
    <Icon name={icons.pause}/>
  </button>
}

pub view Prompt() {
  live turn = session.night.turn()
  live words = if conductor.is_counting_in { get_ready } else { caption(session.night) }

  <footer class="prompt" class.answering={@turn == :answer}>
    <div role="status">
      if session.is_playback {
        <h2>
          if @turn == :answer { "The drummer answers" } else { "The storm calls" }
        </h2>
        <p>"This is a recording."</p>
      } else {
        <h2>{@words.title}</h2>
        <p>{@words.detail}</p>
      }
    </div>
    <TurnStaff/>
  </footer>
}

view TurnStaff() {
  live beat = session.night.weather.beat()
  live is_running = not conductor.is_counting_in and session.night.turn() != :passing

  <Staff beat={@beat} now={if @is_running { session.night.in_turn() } else { none }}>
    if session.night.turn() == :answer {
      <AnswerNotes beat={@beat} strokes={session.night.round.answer}/>
    } else {
      <MeetingNotes
        beat={@beat}
        meeting={session.night.round.meeting}
        now={conductor.judged_since_flash}
        shows_coming={@is_running and session.night.round.sight() == :fronts}
      />
    }
  </Staff>
}

// A count-in looks back at the last try, if there was one.
pub view PracticePrompt() {
  live is_running = not conductor.is_counting_in
  live last = if @is_running { none } else { rehearsal.practice.last }
  live shown = @last else rehearsal.practice.current
  live beat = @shown.tempo.beat()
  live words = if @is_running {
    Caption { title: "Meet the thunder", detail: "Meet every clap with no stray, or just listen." }
  } else if @last is some(last) {
    between_tries(rehearsal.practice, last)
  } else {
    get_ready
  }

  <footer class="prompt">
    <div role="status">
      <h2>{@words.title}</h2>
      <p>{@words.detail}</p>
    </div>
    <Staff beat={@beat} now={if @is_running { conductor.scene.since_flash } else { none }}>
      <MeetingNotes
        beat={@beat}
        meeting={@shown.meeting}
        now={if @last is none { conductor.judged_since_flash } else { @shown.tempo.turn() }}
        shows_coming={@is_running and rehearsal.sight == :fronts}
      />
    </Staff>
  </footer>
}

// The beats that are left before play begins.
pub view CountIn() {
  live time_left = conductor.scene.plays_from - conductor.stage.clock
  live beats_left = @time_left.ceil_div(conductor.scene.tempo.beat())

  if 0 < @beats_left <= count_in_beats {
    <p class="count-in" key={@beats_left}>"{@beats_left}"</p>
  }
}
