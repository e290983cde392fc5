# Reviews

## 2027-01-09, of ce9a2fa

Two bugs were found, both in the summary's timing correction. Times are in milliseconds after the first flash. Each case starts in a new browser, and has no other strokes.

### Bugs

**1. Late taps are called early, and "Correct for my timing" then makes them later.**

- Input: play a rolling squall with every tap 200 ms late, as wireless headphones can cause. Its first claps are at 1800, 3300, 3600, 5400 and 6300, so tap at 2000, 3500, 3800, 5600 and 6500. Sit out the night, and press "Correct for my timing".
- Right answer: an offer that helps, or none. README.md says that a delay of over 140 ms has to be set by hand, and it called it proved that an offer "leaves you less far off". The right setting is +200.
- What it did: the summary showed 1 clap met, 4 strays and "100 ms early", and offered the button. That saved a correction of -100, and said "Timing corrected". The drummer is now 300 ms late in every night and practice, until they move the slider.
- It happens over a whole night too. With all twelve bolts played 200 ms late, a squall set -93, and at 180 ms late it set -117. A shower played 250 ms late set -116, and didn't say that this is more than the page can correct. A squall played 100 ms late rightly set +100.

**2. The summary still says "Timing corrected" after the correction has been undone.**

- Input: play a shower with taps at 1560, 3060, 4560 and 5310. On the summary, press "Correct for my timing", which sets 60. Choose "Practice missed bolts", start, and pause. Slide the timing correction back to 0, and press "Finish" and "Back".
- Right answer: "Correct for my timing" is offered again. README.md says that if you change the correction in that pause, "the summary that you go back to offers a correction from the new value".
- What it did: it showed "60 ms late" and a disabled "Timing corrected", while the saved correction was 0.

### For the owner to decide

README.md allows each of these, but they could hurt a player.

- **A long delay can look like good timing.** A tempest with every tap 200 ms late met 55 of 109 claps, and its summary said "17 ms late". Nothing there suggests setting the correction by hand.
- **"Listen back" loses the timing offer.** After bug 2's night, listen back before correcting. The summary still says "60 ms late", but the button is gone for good.
- **A pause just after the last clap drops a clean try.** Practice a shower, tap at 1500, 3000, 4500 and 5250, pause at 5900, and finish. Bolt 1 is "Unfinished", with 0 tries. A night that's paused at that point of its twelfth bolt has to play the bolt again, and "Go inside" saves no best or duet.
- **A link with no checksum plays even if it's cut.** `?duet=squall.7.1800.1500` scores 200. Without its last digit it scores 70, with no warning.

### What was tried

All of it was on the released page, in Chromium. Most used the scripts' stand-in clock, and bug 1 was also seen with real keys on the real clock. Nothing was judged by ear. These showed no other bug:

- 25 random nights in all three storms, with taps on the edges of each limit, pauses and corrections. Their points, amber forks and circles agreed with a separate model, and each played back the same as the last duet.
- 27 random practices of a recording's bolts, dense rolls among them, with all four speeds, skips, pauses and corrections. Their speeds and reports agreed with a separate model, and they changed no summary, best or last duet.
- Real keys, clicks and double taps around the dialogs, and practice in three small or narrow windows.
- Twenty odd or damaged links, damaged saved data, and full storage, which the page warns of.
- A handmade link with 5,000 strokes in one answer. It skips to its summary in under a second. Practicing that bolt draws about 2 frames a second, but no drummer could play it.

## 2027-01-09, a second review, of f4823d4

This one looked at what the first didn't: real sound, touch, the browser's settings, and leaving the page. It found two small bugs, both in what can be read, and none in the rules or the scoring. The code hasn't changed since the first review, so its two bugs are still open, and matter more than these.

### Bugs

**1. When saving fails, the warning covers Play on a phone, and its "Dismiss" can't be read.**

- Input: fill the site's local storage, and open the page at 375 by 553 or 320 by 480. Press "Practice" and "Half speed", and close the dialog. Finishing a night with a stroke and pressing "Choose a storm" does the same.
- Right answer: a warning whose button can be read. README.md also says that Play and Practice "stay in view on the title in a small window".
- What it did: "Your changes couldn't be saved on this device" stayed over Play and Practice, and hid their middles until the title was scrolled. At 320 by 480 it also covered the dialog's "Start". Its "Dismiss" works, but is near black on navy, at a contrast of 1.3 to 1. That's so on a desktop too, and when storage is blocked. Left there, the warning covers the staff in the next night.

**2. In a high-contrast theme, the chosen storm, sight and speed lose their names, and the staff loses its marks.**

- Input: open the page with forced colors, as a Windows contrast theme sets them. Here that was Chromium's emulation of `forced-colors: active`. Press "Practice" and "Start", and tap the first clap.
- Right answer: every button's name can be read, and the staff shows the claps and the tap. People choose such a theme in order to read more easily.
- What it did: in the dark theme, "Summer shower", "Sound in sight" and "Full speed" were black on near black. In the light one, "Summer shower" was white on near white. In both, the staff had only its numbers, with no line, claps, tap or playhead. The summary's staffs were empty too.

### For the owner to decide

Times are in milliseconds after that bolt's flash, or after the start of an answer.

- **One skipped clap can make an early drummer look late, and the timing offer then makes them earlier.** README.md allows an early tap to count for a skipped clap, but that carries on through a whole run. In a tempest, meet the opening 45 ms early, and answer every 180 from 1440 to 5040. In bolt 2, skip the first clap, play the other twenty 45 ms early, and sit out the night. That bolt earned 800 where twenty perfect taps earn 2,000. The summary said "93 ms late", and its button saved +93 where -45 is right. So a cure for the first review's bug 1 shouldn't assume that it takes a delay of over 140 ms.
- **One tap is enough for a timing offer.** A shower with only a tap at 1630 offered, and saved, a correction of 130.
- **A browser that freezes finishes the night, and replaces the last duet.** After one tap in bolt 1, the browser's processes were stopped for 145 seconds, without leaving the window. It woke at the summary, and had saved that night over the last duet. README.md says that a night which is "left unfinished" replaces nothing. Whether a sleeping laptop does this wasn't tried.
- **"Back" forgets where the summary was scrolled to.** On a phone, practicing bolt 10 and coming back puts you at the top, 1,150 pixels from its card.
- **Enter stops striking the drum after a click on the caption or the staff,** until the drum has the focus again. Space and the letters go on working, and README.md doesn't promise Enter.

### What was tried

All of it was on the released page, in Chromium, and nothing was judged by ear. These showed no other bug:

- Two whole tempests with rolls, by touch, on the real clock and real Web Audio, one with the processor slowed four times. Each tap was timed from when the browser said that its clap would sound. Both met 171 of 171 claps, 6 ms early on average. Each link, from the real clipboard and with a tracking parameter added, gave the same figures.
- Sixty pauses in a row, which leaked no echoes. The mix at full volume, with rolls of up to 25 strokes a second, which never clipped.
- Reloading, going to another page and closing the tab just after the last bolt's turn, which each kept the best and the duet. Two real windows that finished at once, which kept both bests.
- Blocked and full storage, where settings and bests held for the visit.
- 1,243 bolts of random rolls at 320 by 640, where every fork was on the screen and each circle held just its own.
- The title, a recording, the pauses, the summary and the report in four phone sizes. A night's captions in nine sizes, where they never moved the map.
- Where the focus goes around each dialog, and a slider that's dragged out of one.
- A link of 5,000 strokes and 15 KB, which `stet run` serves.
