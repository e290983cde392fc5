# Reviews

## 2027-01-09, of ce9a2fa

Two bugs were found, both in the summary's timing correction. Times are in milliseconds after the first flash. Each case starts in a new browser, and has no other strokes.

### Bugs

**1. Late taps are called early, and "Correct for my timing" then makes them later.**

- Input: play a rolling squall with every tap 200 ms late, as wireless headphones can cause. Its first claps are at 1800, 3300, 3600, 5400 and 6300, so tap at 2000, 3500, 3800, 5600 and 6500. Sit out the night, and press "Correct for my timing".
- Right answer: an offer that helps, or none. README.md says that a delay of over 140 ms has to be set by hand, and it called it proved that an offer "leaves you less far off". The right setting is +200.
- What it did: the summary showed 1 clap met, 4 strays and "100 ms early", and offered the button. That saved a correction of -100, and said "Timing corrected". The drummer is now 300 ms late in every night and practice, until they move the slider.
- It happens over a whole night too. With all twelve bolts played 200 ms late, a squall set -93, and at 180 ms late it set -117. A shower played 250 ms late set -116, and didn't say that this is more than the page can correct. A squall played 100 ms late rightly set +100.

**2. The summary still says "Timing corrected" after the correction has been undone.**

- Input: play a shower with taps at 1560, 3060, 4560 and 5310. On the summary, press "Correct for my timing", which sets 60. Choose "Practice missed bolts", start, and pause. Slide the timing correction back to 0, and press "Finish" and "Back".
- Right answer: "Correct for my timing" is offered again. README.md says that if you change the correction in that pause, "the summary that you go back to offers a correction from the new value".
- What it did: it showed "60 ms late" and a disabled "Timing corrected", while the saved correction was 0.

### For the owner to decide

README.md allows each of these, but they could hurt a player.

- **A long delay can look like good timing.** A tempest with every tap 200 ms late met 55 of 109 claps, and its summary said "17 ms late". Nothing there suggests setting the correction by hand.
- **"Listen back" loses the timing offer.** After bug 2's night, listen back before correcting. The summary still says "60 ms late", but the button is gone for good.
- **A pause just after the last clap drops a clean try.** Practice a shower, tap at 1500, 3000, 4500 and 5250, pause at 5900, and finish. Bolt 1 is "Unfinished", with 0 tries. A night that's paused at that point of its twelfth bolt has to play the bolt again, and "Go inside" saves no best or duet.
- **A link with no checksum plays even if it's cut.** `?duet=squall.7.1800.1500` scores 200. Without its last digit it scores 70, with no warning.

### What was tried

All of it was on the released page, in Chromium. Most used the scripts' stand-in clock, and bug 1 was also seen with real keys on the real clock. Nothing was judged by ear. These showed no other bug:

- 25 random nights in all three storms, with taps on the edges of each limit, pauses and corrections. Their points, amber forks and circles agreed with a separate model, and each played back the same as the last duet.
- 27 random practices of a recording's bolts, dense rolls among them, with all four speeds, skips, pauses and corrections. Their speeds and reports agreed with a separate model, and they changed no summary, best or last duet.
- Real keys, clicks and double taps around the dialogs, and practice in three small or narrow windows.
- Twenty odd or damaged links, damaged saved data, and full storage, which the page warns of.
- A handmade link with 5,000 strokes in one answer. It skips to its summary in under a second. Practicing that bolt draws about 2 frames a second, but no drummer could play it.
