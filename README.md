# Drumming With the Thunder

A rhythm game in which a drummer on a porch trades phrases with a storm. It synthesizes all of its sound. It's written in Stet, whose pages are experimental, and it has only been tried in Chromium.

    stet run --watch       # serves it at http://127.0.0.1:8080
    stet test --scripts    # runs the tests, and the scripts that listen to and look at the built page
    stet prove             # proves the claims
    stet release           # writes the site to site/dist

## How to play

Strike the snare with Space, any letter or other character, or a tap on the map. Escape pauses.

1. **Read the bolt.** Each bright fork sends out a clap, and sound crosses one ring in a beat.
2. **Meet the thunder.** Strike as each clap reaches the porch. Circled forks are one accent, and take one tap.
3. **Answer back.** On your turn, play any rhythm from beat 2 to beat 7. It becomes the next bolt, and the forks that came from you are amber.

A night has twelve bolts. For four you can see the sound coming, for four it fades on the way, and the last four you read from the flash and its afterimage. There are three storms, which play in eighths, triplets and sixteenths. Afterward you can listen back, or copy a link that plays your duet to a friend. Your last duet stays on the title. To work on a bolt until you have it, choose "Practice". If you're always marked late or early, set the timing correction under "Sound and timing".

## What the brief left open

- The next bolt is built from your answer. If you give none, it's built from the taps that you made during the thunder, strays included. If you played nothing, the storm makes up a phrase.
- The storm pulls each stroke three quarters of the way to its grid. It fills a thin phrase out to three claps, and on some bolts it adds forks or plays the phrase backward. A caption says what it did.
- Only clean bolts, with every clap met and no stray, measure your timing, since in any other a tap may have been taken for a clap that you didn't mean. The summary's "On average" is how late their taps were, after the correction. With no clean bolt, it has no average, no offer and no word of the limit. If a tap counted in any of the storm's turns, it then says that it takes a clean bolt, and that the correction can be set by hand.
- That rule has a limit. Someone whose delay is always over 140 ms from their correction never plays a clean bolt, and has to set it by hand.
- The timing correction goes up to 200 ms either way. The summary offers one when the clean bolts' taps arrived 25 ms or more from the correction on average, and never when taking it would change nothing. When they arrived 25 ms or more beyond the limit, it says that this is more than the page can correct. A recording's summary has the same "On average", and says nothing of the correction.
- The summary says "Timing corrected" only while the correction is the one that its button set. If that's changed, in a practice's pause or another tab, it offers one from the new value, by the same rule.
- A tap goes to the earliest open clap in reach. Taking the nearest would hurt more people, since many devices add delay. So after a skipped clap in a quick run, an early tap may count as a late one for the skipped clap.
- A tap within 45 ms of its clap earns 100 points, within 90 ms 70, and within 140 ms 40. A stray costs 30, but a bolt never scores below zero. The second four bolts count double, and the last four triple.
- A tap more than 300 ms before beat 2 or after beat 7 sounds, but doesn't count for anything.
- A pause, or leaving the window, starts the turn again with the same bolt. After the last bolt's turn, it ends the night and keeps its points.
- When the page is held up for more than five seconds, that's a pause at the moment when it stopped, in a night, a recording or a practice. So it costs only the turn or try that it interrupts. Strokes that were made in that time count for nothing, and don't press the pause's buttons either. After a shorter delay play goes on, as the demonstration behind the title always does.
- A freeze is timed by the page's clock, from its last frame. That clock starts at a count-in's first frame, so a wait between Play or Resume and that frame loses nothing, and isn't a pause.
- A best may include bolts that were replayed after a pause. An interruption mustn't cost someone their night.
- "From the flash alone" means that no sound is shown on its way. The afterimage stays: in the last four bolts, a fork whose clap is still to come is dim once the flash has gone, but can be seen.
- The hint on how to meet the thunder shows only in the storm's turn and its count-in.
- The rings' labels are in type of at least 12 pixels. A small map leaves out the distances that don't fit.
- In a high-contrast theme, the words and buttons take the theme's colors, and the chosen storm, sight and speed are filled with its highlight. The map with its heading, the staffs and a summary's bolts keep their night colors, and the rings and the staffs' lines are brighter.
- If something can't be saved, a warning says so in a strip along the top, until it's dismissed. The page and its dialogs move down to make room, so it covers nothing.
- A link holds up to 5,000 strokes, which is over forty a second for a whole night. For a night with more, the page says so and offers no link.
- A link has the whole duet in its address, at about 3 bytes a stroke, so the longest is about 15 KB. A host may refuse a very long one.

## The last duet

- This browser keeps one duet, whatever its storm, and the title offers it as "Hear your last duet". It plays as "Listen back" does, with the same bolts, strokes and points, and ends at its summary, where its link can be copied. Listening never changes a best.
- A night is kept when it ends, which includes a pause after the last bolt's turn. It replaces the one before, even if it scored less.
- These replace nothing: a night that's left unfinished, a night with no stroke that counted, a night too long for a link, any recording, and the demonstration behind the title. A stray counts as a stroke, and so does one in an answer.
- If what's saved can't be read, the title offers no duet, and the bests and settings are unharmed.

## Practice

"Practice", on the title, gives six bolts of the chosen storm: its opening, and five that it makes up. On any summary, "Practice this bolt" takes one, and "Practice missed bolts" takes each that had a missed clap or a stray. Those keep their forks, shapes and numbers. First you choose a sight and a speed, which this browser remembers.

- A try is a count-in of four beats and the storm's turn of eight, with no answer and no points. The next count-in follows at once. It shows how the last try went, and says what comes next.
- A try is clean if every clap was met with no stray. If no stroke counted, it was only listening, and changes no count or run. Any other try is failed.
- The speeds are "A quarter faster", "Full speed", "Two thirds" and "Half speed", for every storm and bolt. A new browser starts at full speed.
- Each bolt starts at your chosen speed, and a clean try at that speed makes it learned. Two failed tries in a row at one speed make the next one slower, down to half. A clean try below your chosen speed makes the next one a step faster, so practice never goes faster than you chose.
- Faster is nearer. A quarter faster, the rings and every fork are four fifths as far away, rounded down to a meter. The margins stay at 300 ms, and there are no ticks.
- Slower is further off. At two thirds, the rings and each clap's nearest fork are 1.5 times as far away, rounded down to a meter, and at half speed twice as far. An accent's other forks stay as many meters behind its nearest. The 300 ms margins become 450 and 600, and a soft tick marks the storm's grid between the beats.
- Taps are matched, graded and corrected by a night's milliseconds at every speed, and each sight shows what it does in a night.
- A pause, leaving the window or a freeze starts the unfinished try again without counting it. After a change of speed there, the next try is at that speed, and a run of failures starts afresh.
- After the last bolt, or "Finish", a report gives each bolt's tries, and calls it learned, skipped or unfinished. "Back" returns to the title or summary that you came from.
- Play, Practice and a link's invitation stay in view on the title in a small window, also after it's turned.

These must always hold:

- Practice never changes a best, the last duet, or the summary that you came from.
- At every speed, sound takes three seconds a kilometer, forks that are too close to play are merged, and every clap can be met.
- Slowing a bolt below full speed never adds, loses or splits a clap.
- A bolt is called learned only after a clean try at your chosen speed.

What the tickets left open:

- A quarter faster, forks can come too close to play, so they're merged afresh by the brief's rule, working outward from the porch. A tempest's sixteenths are then 144 ms apart, so two in a row are one accent, and its opening has five claps in place of six. In a dense roll, a fork may change accents. Back at full speed, the bolt has its own claps again.
- A bolt keeps its shape a quarter faster, out to the first clap that's merged differently. From there its branches are laid out afresh, so that each circle holds just its own forks. In a dense roll on a narrow map, a branch may have to cross the trunk for that, and its clap is still louder on the side that it left.
- The ticks sound in a slow try's count-in too.
- The pause marks your chosen speed, and says which the next try is at. If failures have slowed you, pressing your chosen speed again counts as a change, and brings you back to it. Otherwise it changes nothing.
- "Skip this bolt" goes straight on to the next bolt's count-in, which shows no last try. The count-in after "Resume" shows the last try that was finished.
- The pause's sliders are the usual ones. So if you change the timing correction there, the summary that you go back to offers a correction from the new value.
- Choices that are made in another tab apply to the next practice, and not to one that's under way.

## The rules, and how they're checked

### Proved

These rules hold for every input, unless a call panics, as one would on a time too large for 64 bits. The proofs stop at the rules. What's drawn or heard is only tested, and so is whether the page's buttons, keys and pauses use the right rule.

Bolts and taps:

- **A clap's delay is set by its fork's distance,** at three seconds a kilometer, in a night and at every speed of practice (bolt.stet).
- **Forks that are too close to play are merged.** A clap sounds when its nearest fork does, and its other forks are less than 150 ms behind that. Any two claps are at least 150 ms apart, and no fork is lost, repeated or made up (bolt.stet).
- **Each tap matches at most one clap, in order.** A clap is open until it or a later one is met. A tap gets the earliest open clap within 140 ms, and is a stray only if there's none. So no clap is met twice, and a tap that's exactly on an open clap gets that one. A clap is called met only if a tap met it, and missed only once no later tap could (meeting.stet).
- **Every clap can be met,** in a night and at every speed of practice. A tap within 140 ms of a clap is never too early or too late in the turn to count (night.stet, practice.stet, tempo.stet).

A night:

- **A stroke counts from 300 ms before beat 2 to 300 ms after beat 7** of a turn, and at no other time. It doesn't count once that turn is over, or after the last bolt. One that counts is kept once, at its own time, and waiting changes no stroke or bolt (night.stet).
- **Every bolt but the first is built from what was played.** It has one of your forks for each stroke of your answer. If you gave none, it has one for each of your taps at the bolt before (night.stet, composer.stet). Which bolts are mirrored or decorated is only tested.
- **The storm pulls a stroke three quarters of the way to the nearest place on its grid,** to within 3 ms. The grid runs from beat 2 to beat 7. A stroke that's on it doesn't move, and the pull never makes two strokes swap places (composer.stet).
- **Starting a turn again forgets that turn's strokes and no others,** and keeps the bolt (night.stet).
- **A bolt scores the points given under "What the brief left open".** It never scores below zero, or more than a perfect tap on each clap would. A night's points are the sum of its bolts' (score.stet). The percentage is only proved to lie from 0 to 100, and the summary's other figures are only tested.
- **A timing correction that's offered always changes the one you have.** It's the setting nearest to the average lateness that the page measured, and is offered just when yours is 25 ms or more from that average and can move toward it. Taps are called more than the page can correct just when that average is 25 ms or more beyond the limit (timing.stet).
- **If you tap each clap at most once, always with the same delay, any average that's measured for the offer is that delay** (score.stet, meeting.stet). So an offer is that delay, or the nearest that the slider allows. These are only tested: that a clean bolt does get an average, that no other bolt counts toward an uneven drummer's, and that the page remembers which correction each bolt was played under.
- **A link is only written for a night that fits in one** (duet.stet). That the limit is 5,000 strokes, and that a link plays the same night, are only tested.

Practice:

- **A practice has just the bolts that it's asked for,** and the missed bolts are just those with a missed clap or a stray, in order (practice.stet).
- **At full speed or slower, a try never adds, loses or splits a clap.** At the slower speeds, each clap's nearest fork is 1.5 times or twice as far away, rounded down, and its others stay as many meters behind (bolt.stet, practice.stet).
- **A quarter faster, a try has just its bolt's forks,** each four fifths as far away, rounded down, and merged by the rule above (bolt.stet, practice.stet). That this never makes more claps is only tested.
- **No try is faster than your chosen speed** (practice.stet).
- **A stroke counts only within its speed's margins,** and always does there. It's matched to a clap as in a night (practice.stet).
- **A bolt is called learned only after a clean try at your chosen speed.** When a try is judged, a clean one at that speed always learns the bolt, and the count of tries and the next bolt and speed follow the rules under "Practice". Starting a try again changes no count or run of failures (practice.stet). That each try is judged as its eight beats end is only tested, as are the count-in and skipping.

The page, where the proofs rest on Stet's experimental model of one:

- **A best or the last duet is only saved from a night that's over,** and never from a recording, the demonstration or a practice (app.stet, session.stet). These are only tested: that a finished night is saved, with the right points and strokes; that a night which you leave isn't finished for you; and that practice leaves the summary behind it alone.
- **A tap is judged by when it happened,** as the browser stamped it, less the timing correction (session.stet, rehearsal.stet). That each tap arrives with the right stamp, and that the clock starts at the right moment, are only tested.
- **No key or tap counts as a stroke while the page finds that it has frozen** (session.stet, rehearsal.stet). That it finds so after five seconds, and then pauses, is only tested.

### Only tested

- **The storm's own ideas:** its openings and tempos, filling a phrase out to three claps, flourishes and flams.
- **What's drawn.** In all three storms, page tests read back the rings, forks, fronts, marks and count-in, and play a whole night from the map alone. In a shower, they check that each of the twelve bolts shows no more than its sight allows, and that a count-in shows nothing of it. On generated rhythms, each circle holds its own accent's forks and no others. site/test/looks.mjs, which only runs with `--scripts`, checks in Chromium's pixels that the last four bolts' coming forks can be seen, and are at most half as bright as the first's. It also measures the rings' labels in ten sizes of window, at full speed, half speed and a quarter faster. In two small ones, it checks that practice's buttons can be reached, that the speeds can be read whole, and that a try's heading doesn't overlap. Other colors and styles are only checked by eye.
- **High-contrast themes.** site/test/themes.mjs, which only runs with `--scripts`, turns on Chromium's forced colors, dark and light. On every screen it measures each button's words for a contrast of 4.5 to 1, and compares the map and the staffs with their usual look. A real Windows theme hasn't been tried.
- **What's heard.** The page tests check the time that each clap and stroke is given to the speaker. site/test/sound.mjs goes on from there, and only runs with `--scripts`. It records the built page's mix in Chromium, and finds the claps and the snare in the samples, within 12 ms of their times. Its clock and sound card are stand-ins, so a real device's delay is taken on trust. It also tries half speed and its ticks, a quarter faster, the volume, the stereo placing, a pause, a slow start, and a tap that the page hears of late. Nobody has judged the sound by ear, and the tune isn't checked.
- **Pauses, recordings, links, bests and settings,** including three tabs that save at once, links that are cut or changed, and a browser that won't copy one.
- **Freezes.** site/test/freeze.mjs, which only runs with `--scripts`, holds the built page up in Chromium, on a stand-in clock. It does so at a drawn moment of every turn of a night and its recording, and of every try of a practice. Then it sends real keys, clicks and touches that were made meanwhile. A device that really sleeps hasn't been tried.
- **Practice on the page:** what each sight and count-in shows, the ticks, how much of its shape a bolt keeps at each speed, the saved choices, two tabs at once, and that the summary, the bests and the last duet are the same afterward. Its rules are also compared with a plain model.
- **The warning about saving.** site/test/warning.mjs, which only runs with `--scripts`, fills Chromium's storage. In six sizes of window, it checks that the warning can be read, and is clear of every screen's controls and staffs.
- **The title in small windows,** as they're turned and scrolled.
- **The last duet:** that it plays back the same, which nights replace it, two tabs that play at once, and storage that's damaged or full.

### Checked as it runs

A link has a checksum, and is refused if it's been cut or changed. One that was made before links had checksums still plays, and is only refused if it's malformed. The last duet is saved in a link's form, and checked in the same way. Saved settings that are out of range give way to the usual ones. Any index or sum that the compiler couldn't prove safe keeps a guard.

## The code

It's all in site/src, and a file's tests and styles are beside it. The scripts and their helpers are in site/test.

| Part | Files |
|-|-|
| The rules | bolt, meeting, weather, composer, round, night, score, timing, duet, speed, tempo, practice |
| The state | session for a night, rehearsal for a practice, the stage that each runs on, freeze, bests, last_duet, preferences |
| The sound | synth makes the samples, music says when they play, and speaker plays them |
| The map | map, lightning, figure, sweep, porch, landscape, point |
| The rest of the page | app, title, hud, caption, staff, pause, summary, sharing, choices, report |

The page uses Stet's look, icons and dialog, and extra/data_table for practice's report. It leaves out widgets/shortcuts, since every letter is the same drum and each press needs its own time stamp. The summary leaves out extra/data_table, since it's twelve pictures in a fixed order, with nothing to sort or filter.
