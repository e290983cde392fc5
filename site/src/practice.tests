// What a drummer can do with a try, or in a pause that interrupts one.
type Move = listen | play_clean | miss_last | add_stray | interrupt | pick(Speed) | skip_bolt

fn three_bolts(weather: Weather, chosen: Speed) -> Practice {
  var night = Night(weather, 7)
  night.advance(night.end_time())
  Practice(night, [0, 3, 11], chosen)
}

fn Practice.make(edit self, move: Move) {
  var taps = @current.meeting.bolt.claps.map(clap => @current.flash + clap.at)
  match move {
    :listen => taps = [@current.start(), @current.flash]
    :miss_last => _ = taps.pop()
    :add_stray => taps.push(taps[taps.size - 1])
    else => {}
  }

  for at in taps { @strike(at) }
  if move is :interrupt | :pick(_) | :skip_bolt { @restart_try() }
  match move {
    :interrupt => {}
    :pick(speed) => @choose(speed)
    :skip_bolt => @skip()
    else => @advance(@current.end())
  }
}

// The speed of the try that follows each move.
fn speeds_after(chosen: Speed, moves: [Move]) -> List<Speed> {
  var practice = three_bolts(:shower, chosen), speeds = List<Speed>()
  for move in moves {
    practice.make(move)
    speeds.push(practice.current.tempo.speed)
  }

  speeds
}

test "each two failures slow the bolt, down to half, and each clean try brings it back a step" {
  failures = List.filled(6, Move.miss_last)
  expect speeds_after(:full, failures + [:play_clean, :play_clean])
    == [:full, :two_thirds, :two_thirds, :half, :half, :half, :two_thirds, :full]
}

test "a quarter faster is one more step, which is only reached if it was chosen" {
  moves = List.filled(2, Move.miss_last) + List.filled(2, Move.play_clean)
  expect speeds_after(:quarter_faster, moves)
    == [:quarter_faster, :full, :quarter_faster, :quarter_faster]
  expect speeds_after(:full, moves) == [:full, :two_thirds, :full, :full]
}

test "listening, a pause and choosing the same speed don't break a run of failures" {
  between = each(Move.listen, Move.interrupt, Move.pick(:full))
  expect speeds_after(:full, [:add_stray, between, :miss_last]) == [:full, :full, :two_thirds]
}

test "a clean try, a change of speed and a new bolt each start a run afresh" {
  between = each(Move.play_clean, Move.pick(:full), Move.skip_bolt)
  expect speeds_after(:full, [:miss_last, :miss_last, :miss_last, between, :miss_last])[3..]
    == [:full, :full]
}

test "a page that stalls judges the try that was played, and has only listened to the rest" {
  var practice = three_bolts(:shower, :full)
  practice.strike(1500)
  practice.advance(90_000)
  expect practice.lessons.map(lesson => lesson.tries) == [1, 0, 0]
  expect practice.current.flash == 90_000 and practice.strike(4500) == :free
}

// The rules under "Practice" in README.md, with a speed as its number of steps below the fastest.
test "a practice agrees with a plain model" (weather: Weather, first: Speed, moves: List<Move>) {
  var practice = three_bolts(weather, first)
  var chosen = Int(first), speed = Int(first), run = 0, tries = [0, 0, 0], ended = List<Outcome>()
  beats = [weather.beat() * 4 / 5, weather.beat(), weather.beat() * 3 / 2, weather.beat() * 2]
  for move in moves {
    (bolt, flash, beat) = (ended.size, practice.current.flash, beats[speed])
    practice.make(move)
    if move is :play_clean | :miss_last | :add_stray { tries[bolt] += 1 }
    match move {
      :listen | :interrupt => {}
      :skip_bolt => ended.push(:skipped)
      :play_clean => if speed == chosen {
        ended.push(:learned)
      } else {
        (speed, run) = (speed - 1, 0)
      }
      :miss_last | :add_stray => {
        run += 1
        if run >= 2 and speed < 3 { (speed, run) = (speed + 1, 0) }
      }
      :pick(picked) => if (Int(picked), Int(picked)) != (chosen, speed) {
        (chosen, speed, run) = (Int(picked), Int(picked), 0)
      }
    }

    if ended.size > bolt { (speed, run) = (chosen, 0) }
    expect practice.lessons.map(lesson => lesson.tries) == tries
    expect practice.lessons.map(lesson => lesson.outcome)
      == ended + List.filled(3 - ended.size, Outcome.unfinished)
    expect practice.is_over == (ended.size == 3)
    if practice.is_over { return }

    expect practice.lesson().index == [0, 3, 11][ended.size]
    expect Int(practice.current.tempo.speed) == speed and practice.current.meeting.taps.is_empty()
    if move is :listen | :play_clean | :miss_last | :add_stray {
      expect practice.current.flash == flash + 8 * beat + 4 * beats[speed]
    }
  }
}
