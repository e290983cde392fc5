# Drumming With the Thunder

This is a rhythm game in which a drummer on a porch trades phrases with a storm. You read the shape of a lightning bolt, and strike your snare as the sound of each fork reaches you. Then you answer, and the storm builds its next bolt from what you played.

It's a web page with no server, and it synthesizes all of its sound. It's written in Stet, whose pages are experimental, and it has only been tried in Chromium.

## Running it

    stet run --watch       # serves it at http://127.0.0.1:8080
    stet test --scripts    # runs the tests, and the scripts that listen to and look at the built page
    stet prove             # proves the claims
    stet release           # writes the site to site/dist

To see it played, serve it and open <http://127.0.0.1:8080/?duet=shower.7.1500.1500.1500.750>. That link is a recording of four taps. Press "Hear the duet you were sent". The prompt says "The storm calls" while the taps meet the first bolt's four claps, and then "The drummer answers". Pause, and press "Skip to the end". The summary has 400 points, 0 strays and "On time".

## How to play

Turn your sound on, choose a storm, and press "Play". The three storms play in eighths, triplets and sixteenths. Strike the snare with Space, any letter or other character, or a tap on the map. Escape pauses.

1. **Read the bolt.** Each bright fork sends out a clap, and sound crosses one ring in a beat.
2. **Meet the thunder.** Strike as each clap reaches the porch. Circled forks are one accent, and take one tap.
3. **Answer back.** On your turn, play any rhythm from beat 2 to beat 7. It becomes the next bolt, and the forks that came from you are amber.

A game is called a night, and has twelve bolts. It ends at a summary, where you can listen back, or copy a link that plays your duet to a friend. To work on a bolt until you have it, choose "Practice". If you're always marked late or early, set the timing correction under "Sound and timing".

The rules below use a few more words. A *stroke* is any strike of the snare, and a *tap* is one in the storm's turn. A tap that meets no clap is a *stray*. A bolt is *clean* if every clap was met with no stray.

## The rules

### Open questions

The game does each of these today, and its owner may want otherwise.

- A pause just after a bolt's last clap loses that turn or try, even if it was clean.
- "Listen back" ends at a recording's summary, so a timing offer that wasn't taken first is gone.
- "Back" from a practice returns to the top of the summary, and not to where it was scrolled.
- Enter strikes the snare only while the map has the focus.

### What must always hold

These hold in a night, and at every speed of practice.

- A clap's delay is set by its fork's distance, at three seconds a kilometer.
- Forks whose claps would be less than 150 ms apart are too close to play. They're merged into one accent, working outward from the porch.
- Each tap matches at most one clap, in order.
- Every clap can be met.
- Slowing a bolt below full speed never adds, loses or splits a clap.
- A bolt is called learned only after a clean try at your chosen speed.
- Practice never changes a best, the last duet, or the summary that you came from. Listening never changes a best.

### Taps and points

- A stroke counts from 300 ms before beat 2 to 300 ms after beat 7. Outside those margins it sounds, but doesn't count for anything.
- A tap goes to the earliest open clap within 140 ms. Taking the nearest would hurt more people, since many devices add delay. So after a skipped clap in a quick run, an early tap may count as a late one for the skipped clap.
- A tap within 45 ms of its clap earns 100 points, within 90 ms 70, and within 140 ms 40. A stray costs 30, but a bolt never scores below zero. The second four bolts count double, and the last four triple.

### The next bolt

- The next bolt is built from your answer. If you give none, it's built from the taps that you made during the thunder, strays included. If you played nothing, the storm makes up a phrase.
- The storm pulls each stroke three quarters of the way to its grid. It fills a thin phrase out to three claps, and on some bolts it adds forks or plays the phrase backward. A caption says what it did.

### What the map shows

- There are three *sights*. For four bolts you can see the sound coming, for four it fades on the way, and the last four you read from the flash alone.
- "From the flash alone" means that no sound is shown on its way. The afterimage stays, so a fork whose clap is still to come is dim once the flash has gone, but can be seen.
- The hint on how to meet the thunder shows only in the storm's turn and its count-in.
- The rings' labels are in type of at least 12 pixels. A small map leaves out the distances that don't fit.

### The timing correction

- The correction is taken off the time of each stroke, and goes up to 200 ms either way.
- Only clean bolts measure your timing, since in any other a tap may have been taken for a clap that you didn't mean. So someone whose delay is always over 140 ms from their correction never plays a clean bolt, and has to set it by hand.
- The summary's "On average" is how late the clean bolts' taps were, after the correction.
- The summary offers a new correction when those taps arrived 25 ms or more from the current one on average, and never when taking it would change nothing. When they arrived 25 ms or more beyond the limit, it says that this is more than the page can correct.
- With no clean bolt, the summary has no average, no offer and no word of the limit. If a tap counted in any of the storm's turns, it says that it takes a clean bolt, and that the correction can be set by hand.
- The summary says "Timing corrected" only while the correction is the one that its button set. If that's changed, in a practice's pause or another tab, it offers one from the new value, by the same rule.
- A recording's summary has the same "On average", and says nothing of the correction.

### Practice

"Practice", on the title, gives six bolts of the chosen storm: its opening, and five that it makes up. On any summary, "Practice this bolt" takes one, and "Practice missed bolts" takes each that wasn't clean. Those keep their forks, shapes and numbers.

- First you choose a sight and a speed, which this browser remembers. Choices that are made in another tab apply to the next practice, and not to one that's under way.
- A *try* is a count-in of four beats and the storm's turn of eight, with no answer and no points. The next count-in follows at once. It shows how the last try went, and says what comes next.
- If no stroke counted in a try, it was only listening, and changes no count or run of failures. Any other try is either clean or failed.
- Each bolt starts at your chosen speed, and a clean try at that speed makes it learned. Two failed tries in a row at one speed make the next one slower, down to half. A clean try below your chosen speed makes the next one a step faster, so practice never goes faster than you chose.
- Taps are matched, graded and corrected by a night's milliseconds at every speed, and each sight shows what it does in a night.
- After the last bolt, or "Finish", a report gives each bolt's tries, and calls it learned, skipped or unfinished. "Back" returns to the title or summary that you came from.

### The speeds of practice

Every storm and bolt has four speeds, and a new browser starts at full speed. Sound can't change its speed, so a faster storm is nearer, and a slower one is further off. Distances are rounded down to a meter.

| Speed | Distance of the rings | Margins | Ticks |
|-|-|-|-|
| A quarter faster | four fifths as far | 300 ms | no |
| Full speed | as in a night | 300 ms | no |
| Two thirds | 1.5 times as far | 450 ms | yes |
| Half speed | twice as far | 600 ms | yes |

- A soft tick marks the storm's grid between the beats, in the count-in too.
- At the slower speeds, each clap's nearest fork moves out as the rings do. An accent's other forks stay as many meters behind it.
- A quarter faster, every fork moves in as the rings do. Forks can then come too close to play, so they're merged afresh. A tempest's sixteenths are 144 ms apart, so two in a row are one accent, and its opening has five claps in place of six. In a dense roll, a fork may change accents. Back at full speed, the bolt has its own claps again.
- A bolt keeps its shape a quarter faster, out to the first clap that's merged differently. From there its branches are laid out afresh, so that each circle holds just its own forks. In a dense roll on a narrow map, a branch may have to cross the trunk for that, and its clap is still louder on the side that it left.

### Pauses and freezes

- Leaving the window is a pause too. A pause has the usual sliders for the volume and the timing correction.
- In a night or a recording, a pause starts the turn again with the same bolt. After the last bolt's turn, it ends the night and keeps its points.
- In a practice, a pause starts the unfinished try again without counting it. The count-in after "Resume" shows the last try that was finished. "Skip this bolt" goes straight on to the next bolt's count-in, which shows no last try.
- A practice's pause marks your chosen speed, and says which the next try is at. After a change of speed there, the next try is at that speed, and a run of failures starts afresh. If failures have slowed you, pressing your chosen speed again counts as a change, and brings you back to it. Otherwise it changes nothing.
- When the page is held up for more than five seconds, that's a *freeze*. It's a pause at the moment when the page stopped, so it costs only the turn or try that it interrupts. Strokes that were made in that time count for nothing, and don't press the pause's buttons either. After a shorter delay play goes on, as the demonstration behind the title always does.
- A freeze is timed by the page's clock, from its last frame. That clock starts at a count-in's first frame, so a wait between Play or Resume and that frame loses nothing, and isn't a pause.

### Bests, links and the last duet

- This browser keeps your best points in each storm. A best may include bolts that were replayed after a pause, since an interruption mustn't cost someone their night.
- A link holds up to 5,000 strokes, which is over forty a second for a whole night. For a night with more, the page says so and offers no link.
- A link has the whole duet in its address, at about 3 bytes a stroke, so the longest is about 15 KB. A host may refuse a very long one.
- This browser keeps one duet, whatever its storm, and the title offers it as "Hear your last duet". It plays as "Listen back" does, with the same bolts, strokes and points, and ends at its summary, where its link can be copied.
- A night is kept as the last duet when it ends, which includes a pause after the last bolt's turn. It replaces the one before, even if it scored less.
- These replace nothing: a night that's left unfinished, a night with no stroke that counted, a night too long for a link, any recording, and the demonstration behind the title. A stray counts as a stroke, and so does one in an answer.
- If the saved duet can't be read, the title offers none, and the bests and settings are unharmed.

### Windows, themes and warnings

- Play, Practice and a link's invitation stay in view on the title in a small window, also after it's turned.
- In a high-contrast theme, the words and buttons take the theme's colors, and the chosen storm, sight and speed are filled with its highlight. The map with its heading, the staffs and a summary's bolts keep their night colors, and the rings and the staffs' lines are brighter.
- If something can't be saved, a warning says so in a strip along the top, until it's dismissed. The page and its dialogs move down to make room, so it covers nothing.

## What is proved, and what is only tested

### Proved

These rules hold for every input, unless a call panics, as one would on a time too large for 64 bits. The proofs stop at the rules. What's drawn or heard is only tested, and so is whether the page's buttons, keys and pauses use the right rule.

Bolts and taps:

- **A clap's delay is set by its fork's distance,** at three seconds a kilometer, in a night and at every speed of practice (bolt.stet).
- **Forks that are too close to play are merged.** A clap sounds when its nearest fork does, and its other forks are less than 150 ms behind that. Any two claps are at least 150 ms apart, and no fork is lost, repeated or made up (bolt.stet).
- **Each tap matches at most one clap, in order.** A clap is open until it or a later one is met. A tap gets the earliest open clap within 140 ms, and is a stray only if there's none. So no clap is met twice, and a tap that's exactly on an open clap gets that one. A clap is called met only if a tap met it, and missed only once no later tap could (meeting.stet).
- **Every clap can be met,** in a night and at every speed of practice. A tap within 140 ms of a clap is never too early or too late in the turn to count (night.stet, practice.stet, tempo.stet).

A night:

- **A stroke counts from 300 ms before beat 2 to 300 ms after beat 7** of a turn, and at no other time. It doesn't count once that turn is over, or after the last bolt. One that counts is kept once, at its own time, and waiting changes no stroke or bolt (night.stet).
- **Every bolt but the first is built from what was played.** It has one of your forks for each stroke of your answer. If you gave none, it has one for each of your taps at the bolt before (night.stet, composer.stet). Which bolts are mirrored or decorated is only tested.
- **The storm pulls a stroke three quarters of the way to the nearest place on its grid,** to within 3 ms. The grid runs from beat 2 to beat 7. A stroke that's on it doesn't move, and the pull never makes two strokes swap places (composer.stet).
- **Starting a turn again forgets that turn's strokes and no others,** and keeps the bolt (night.stet).
- **A bolt scores the points given under "Taps and points".** It never scores below zero, or more than a perfect tap on each clap would. A night's points are the sum of its bolts' (score.stet). The percentage is only proved to lie from 0 to 100, and the summary's other figures are only tested.
- **A timing correction that's offered always changes the one you have.** It's the setting nearest to the lean that the page measured, which is how late the clean bolts' taps arrived on average, before any correction. There's one to offer just when yours is 25 ms or more from the lean and can move toward it. Taps are more than the page can correct just when the lean is 25 ms or more beyond the limit (timing.stet). Which of these the summary then shows is only tested.
- **If you tap each clap at most once, always with the same delay, any lean that's measured is that delay** (timing.stet, meeting.stet). So an offer is that delay, or the nearest that the slider allows. These are only tested: that a clean bolt does get a lean, that no other bolt counts toward an uneven drummer's, and that the page remembers which correction each bolt was played under.
- **A link is only written for a night that fits in one** (duet.stet). That the limit is 5,000 strokes, and that a link plays the same night, are only tested.

Practice:

- **A practice has just the bolts that it's asked for,** and the missed bolts are just those with a missed clap or a stray, in order (practice.stet).
- **At full speed or slower, a try never adds, loses or splits a clap.** At the slower speeds, each clap's nearest fork is 1.5 times or twice as far away, rounded down, and its others stay as many meters behind (bolt.stet, practice.stet).
- **A quarter faster, a try has just its bolt's forks,** each four fifths as far away, rounded down, and merged by the rule above (bolt.stet, practice.stet). That this never makes more claps is only tested.
- **No try is faster than your chosen speed** (practice.stet).
- **A stroke counts only within its speed's margins,** and always does there. It's matched to a clap as in a night (practice.stet).
- **A bolt is called learned only after a clean try at your chosen speed.** When a try is judged, a clean one at that speed always learns the bolt, and the count of tries and the next bolt and speed follow the rules under "Practice". Starting a try again changes no count or run of failures (practice.stet). That each try is judged as its eight beats end is only tested, as are the count-in and skipping.

The page, where the proofs rest on Stet's experimental model of one:

- **A best or the last duet is only saved from a night that's over,** and never from a recording, the demonstration or a practice (app.stet, session.stet). These are only tested: that a finished night is saved, with the right points and strokes; that a night which you leave isn't finished for you; and that practice leaves the summary behind it alone.
- **A tap is judged by when it happened,** as the browser stamped it, less the timing correction, in a night and in a practice (conductor.stet, session.stet, rehearsal.stet). That each tap arrives with the right stamp, and that the clock starts at the right moment, are only tested.
- **No key or tap counts as a stroke while the page finds that it has frozen,** in a night or a practice (app.stet, conductor.stet). That it finds so after five seconds, and then pauses, is only tested.

### Only tested

The scripts in site/test drive the built page in Chromium, and only run with `--scripts`.

- **The storm's own ideas.** Tests cover its openings and tempos, its added forks and accents, filling a phrase out to three claps, and that a link's seed still gives the bolts that it always has.
- **What's drawn.** In all three storms, page tests read back the rings, forks, fronts, marks and count-in, and play a whole night from the map alone. In a shower, they check that each of the twelve bolts shows no more than its sight allows, and that a count-in shows nothing of it. On generated rhythms, each circle holds its own accent's forks and no others. site/test/looks.mjs checks in Chromium's pixels that the last four bolts' coming forks can be seen, and are at most half as bright as the first's. It also measures the rings' labels in ten sizes of window, at full speed, half speed and a quarter faster. In two small ones, it checks that practice's buttons can be reached, that the speeds can be read whole, and that a try's heading doesn't overlap. Other colors and styles are only checked by eye.
- **High-contrast themes.** site/test/themes.mjs turns on Chromium's forced colors, dark and light. On every screen it measures each button's words for a contrast of 4.5 to 1, and compares the map and the staffs with their usual look. A real Windows theme hasn't been tried.
- **What's heard.** The page tests check the time that each clap and stroke is given to the speaker. site/test/sound.mjs goes on from there. It records the built page's mix in Chromium, and finds the claps and the snare in the samples, within 12 ms of their times. Its clock and sound card are stand-ins, so a real device's delay is taken on trust. It also tries half speed and its ticks, a quarter faster, the volume, the stereo placing, a pause, a slow start, and a tap that the page hears of late. Nobody has judged the sound by ear, and the tune isn't checked.
- **Pauses, recordings, links, bests and settings.** The tests include three tabs that save at once, links that are cut or changed, and, in site/test/sharing.mjs, a browser that won't copy one.
- **Freezes.** site/test/freeze.mjs holds the built page up in Chromium, on a stand-in clock. It does so at a drawn moment of every turn of a night and its recording, and of every try of a practice. Then it sends real keys, clicks and touches that were made meanwhile. A device that really sleeps hasn't been tried.
- **Practice on the page.** Tests cover what each sight and count-in shows, the ticks, how much of its shape a bolt keeps at each speed, the saved choices, two tabs at once, and that the summary, the bests and the last duet are the same afterward. Its rules are also compared with a plain model.
- **The warning about saving.** site/test/warning.mjs fills Chromium's storage. In six sizes of window, it checks that the warning can be read, and is clear of every screen's controls and staffs.
- **The title.** Tests turn and scroll it in small windows, and check that the map allows for its width.
- **The last duet.** Tests cover that it plays back the same, which nights replace it, two tabs that play at once, and storage that's damaged or full.

### Checked as it runs

A link has a checksum, and is refused if it's been cut or changed. One that was made before links had checksums still plays, and is only refused if it's malformed. The last duet is saved in a link's form, and checked in the same way. Saved settings that are out of range give way to the usual ones. Any index or sum that the compiler couldn't prove safe keeps a guard.

## The code

It's all in site/src, and a file's tests and styles are beside it. The page tests share the steps in helpers.tests. The scripts and their helpers are in site/test.

| Part | Files |
|-|-|
| The rules | bolt, meeting, weather, composer, round, night, score, timing, duet, speed, tempo, practice |
| The state | conductor, session, rehearsal, stage, scene, freeze, timing_offer, bests, last_duet, preferences |
| The sound | synth makes the samples, music says when they play, and speaker plays them |
| The map | map, lightning, figure, sweep, porch, landscape, point |
| The rest of the page | app, title, hud, caption, staff, pause, summary, sharing, choices, report |

A night's state is in session, and a practice's is in rehearsal. Each has a stage, which is its clock, and describes what the map should show as a scene. The conductor hears the frames, strokes and pauses, does what's the same for both, and passes the rest to whichever is on screen.

The page uses Stet's look, icons and dialog, and extra/data_table for practice's report. It leaves out widgets/shortcuts, since every letter is the same drum and each press needs its own time stamp. The summary leaves out extra/data_table, since it's twelve pictures in a fixed order, with nothing to sort or filter.
