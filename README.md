# Drumming With the Thunder

A rhythm game in which a drummer on a porch trades phrases with a storm. It synthesizes all of its sound. It's written in Stet, whose pages are experimental, and it has only been tried in Chromium.

    stet run --watch    # serves it at http://127.0.0.1:8080
    stet test           # runs the tests
    stet prove          # proves the claims
    stet release        # writes the site to site/dist

## How to play

Strike the snare with Space, any letter, or a tap on the map. Escape pauses.

1. **Read the bolt.** Each bright fork sends out a clap, and sound crosses one ring in a beat.
2. **Meet the thunder.** Strike as each clap reaches the porch. Circled forks are one accent, and take one tap.
3. **Answer back.** On your turn, play any rhythm from beat 2 to beat 7. It becomes the next bolt, and the forks that came from you are amber.

A night has twelve bolts. For four you can see the sound coming, for four it fades on the way, and the last four you read from the flash and its afterimage. There are three storms, which play in eighths, triplets and sixteenths. Afterward you can listen back, or copy a link that plays your duet to a friend. If you're always marked late or early, set the timing correction under "Sound and timing".

## What the brief left open

- The next bolt is built from your answer. If you give none, it's built from the taps that you made during the thunder, strays included. If you played nothing, the storm makes up a phrase.
- The storm pulls each stroke three quarters of the way to its grid. It fills a thin phrase out to three claps, and on some bolts it adds forks or plays the phrase backward. A caption says what it did.
- A tap within 45 ms of its clap earns 100 points, within 90 ms 70, and within 140 ms 40. A stray costs 30, but a bolt never scores below zero. The second four bolts count double, and the last four triple.
- A tap more than 300 ms before beat 2 or after beat 7 sounds, but doesn't count for anything.
- A pause, or leaving the window, starts the turn again with the same bolt.

## The rules, and how they're checked

These are proved for every input:

- **A clap's delay is set by its fork's distance,** at three seconds a kilometer (bolt.stet).
- **Forks that are too close to play are merged.** A clap sounds when its nearest fork does, and its other forks are less than 150 ms behind that. Any two claps are at least 150 ms apart, and no fork is lost, repeated or made up (bolt.stet).
- **Each tap matches at most one clap, in order.** Later taps meet later claps, so none is met twice. A tap gets the earliest open clap within 140 ms, and is a stray only if there's none. A tap that's exactly on an open clap always gets that one (meeting.stet).
- **A phrase comes back with one of your forks for each stroke.** A stroke from beat 2 to beat 7 moves by less than half a step of the grid, and not at all if it was on the grid, before any mirroring. The storm is listening for the whole time that such a fork's sound is in reach (composer.stet).

The rest is only tested. That includes choosing which strokes make up the phrase, the storm's own forks, taking turns, the points, links, and all that's drawn or heard. The page tests read back the places of the forks, the sound fronts and the notes on the staff, the figures, and the time that each clap is given to the speaker. The synthesized sounds are checked by their levels and attacks, and haven't been judged by ear.

## The code

It's all in site/src, and a file's tests and styles are beside it.

| Part | Files |
|-|-|
| The rules | bolt, meeting, weather, composer, round, night, score, duet |
| The state | session, bests, preferences |
| The sound | synth makes the samples, music says when they play, and speaker plays them |
| The map | map, lightning, figure, sweep, porch, landscape, point |
| The rest of the page | app, title, hud, caption, staff, pause, summary, sharing |

The page uses Stet's look, icons and dialog. It leaves out widgets/shortcuts, since every letter is the same drum and each press needs its own time stamp. It also leaves out extra/data_table, since the summary is twelve pictures in a fixed order, with nothing to sort or filter.
