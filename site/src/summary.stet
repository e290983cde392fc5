// The last screen: how the night went, and each of its bolts with the taps that met it.
import ./caption { origin_of }
import ./duet
import ./figure
import ./night { Night }
import ./point { ring_spacing }
import ./practice { missed_bolts }
import ./rehearsal
import ./round { Round }
import ./score
import ./session
import ./sharing { ShareButton }
import ./staff { MeetingNotes, Staff }
import ./timing { Advice }
import ./timing_offer { OfferButton, TimingRemark, advice_on, early_or_late }
import ./weather { first_ring, last_ring }

// The focus goes to the heading and not to a button, since the drummer may still be pressing Space.
pub view Summary(night: Night) {
  live tally = score.tally(night.rounds())
  live lateness = timing.average_lateness(night.rounds())
  live missed = missed_bolts(night)

  // A recording says nothing of how late the listener's own taps arrive.
  live advice = if session.is_playback { Advice {} } else { advice_on(night) }

  <section class="summary">
    <header>
      <p class="label">{night.weather.title}</p>
      <h1 tabindex="-1" autofocus>{score.verdict(@tally.percent)}</h1>
    </header>
    <dl>
      <Stat label={if session.is_new_best { "Points, a new best" } else { "Points" }}>
        {@tally.points.with_commas()}
      </Stat>
      <Stat label="In step">"{@tally.percent}%"</Stat>
      <Stat label="Claps met">"{@tally.met} of {@tally.claps}"</Stat>
      <Stat label="Strays">"{@tally.strays}"</Stat>
      if @lateness is some(ms) { <Stat label="On average">{early_or_late(ms)}</Stat> }
    </dl>
    <div class="actions">
      <button class="primary" on.click={session.start(night.weather)}>
        if session.is_playback { "Play this storm" } else { "Play again" }
      </button>
      if not @missed.is_empty() {
        <button on.click={rehearsal.offer(night, @missed)}>"Practice missed bolts"</button>
      }
      <button on.click={session.listen_to(duet.of(night))}>"Listen back"</button>
      <ShareButton performance={duet.of(night)}/>
      <button on.click={session.show_title(night.weather)}>"Choose a storm"</button>
      if @advice.offer is some(offer) { <OfferButton offer={offer}/> }
    </div>
    if @advice.remark is some(remark) { <TimingRemark remark={remark}/> }
    <ol>
      for round in night.rounds() key round.index { <BoltCard night={night} round={round}/> }
    </ol>
  </section>
}

view Stat(label: Str, children: view()) {
  <div><dt class="label">{label}</dt><dd>children()</dd></div>
}

view BoltCard(night: Night, round: Round) {
  live shape =
    figure.of(night.weather, night.seed, round.index, round.bolt(), figure.full_half_width)
  live tally = score.tally([round])

  <li>
    <p class="heading">
      <b id="bolt-{round.index}">"Bolt {round.index + 1}"</b>
      <span>"{@tally.met} of {@tally.claps} met · {@tally.points.with_commas()}"</span>
    </p>
    <svg viewBox="-760 -880 1520 800" aria-hidden="true">
      for ring in first_ring..=last_ring { <circle class="ring" r={ring_spacing * F64(ring)}/> }
      <path class="twigs" d={@shape.twigs}/>
      <path d={@shape.trunk + @shape.branches}/>
      for i, tip in @shape.tips key i {
        <circle class="tip {tip.fork.author.name}" cx={tip.place.x} cy={tip.place.y} r="19"/>
      }
    </svg>
    <div class="notes">
      <Staff beat={night.weather.beat()} now={none}>
        <MeetingNotes
          beat={night.weather.beat()}
          meeting={round.meeting}
          now={night.weather.turn()}
          shows_coming={false}
        />
      </Staff>
    </div>
    <small>{origin_of(round)}</small>
    <button
      class="small"
      aria-describedby="bolt-{round.index}"
      on.click={rehearsal.offer(night, [round.index])}
    >
      "Practice this bolt"
    </button>
  </li>
}
