// The summary's offer to correct the timing: what it has to remember, and what it shows. Its rules
// are in timing.stet.
import ./night { Night }
import ./preferences
import ./round { RoundIndex, round_count }
import ./timing { Advice, Correction, Offer, Remark, correction_limit }

// The correction under which each bolt's claps were met. A turn has only one, since changing it
// takes a pause, which starts the turn again.
var corrections = List.filled(round_count, 0)

// The correction that this night's summary has set, if any. It's kept here to outlast a practice.
var taken: Correction? = none

pub fn note_clap_met(index: RoundIndex) { @corrections[index] = preferences.correction }
pub fn note_night_ended() { @taken = none }

pub fn advice_on(night: Night) -> Advice {
  timing.advise(night.rounds(), @corrections, preferences.correction, @taken)
}

fn take_offer(offered: Correction) {
  @taken = if preferences.set_correction(offered) { offered } else { none }
}

pub view OfferButton(offer: Offer) {
  <button disabled={offer == :taken} on.click={if offer is :open(offered) { take_offer(offered) }}>
    if offer == :taken { "Timing corrected" } else { "Correct for my timing" }
  </button>
}

pub view TimingRemark(remark: Remark) {
  match remark {
    :beyond_limit(lean) => <p class="limit">
      "Your taps arrived {early_or_late(lean)} on average, which is more than the page can correct: its limit is {correction_limit} ms."
    </p>
    :needs_clean_bolt => <p class="advice">
      "It takes a clean bolt to measure your timing: every clap met, and no stray. If you’re always late, you can set the correction by hand under “Sound and timing”, on the first screen."
    </p>
  }
}

pub fn early_or_late(ms: Int) -> Text {
  if ms == 0 { return "On time" }
  "{ms.abs()} ms {if ms < 0 { "early" } else { "late" }}"
}
