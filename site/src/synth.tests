const rate = 22_050.0

// The root mean square of the samples between two times, which are in seconds.
fn loudness(samples: [F32], from: F64, to: F64) -> F64 {
  part = samples[(from * rate).to_int_clamped()..(to * rate).to_int_clamped()]
  (math.sum_of(part, sample => F64(sample) * F64(sample)) / F64(part.size)).sqrt()
}

test "every voice can be heard, never clips, and ends in silence" {
  for voice in Voice.all {
    samples = render(voice, rate)
    expect samples.all(sample => sample.abs() < 1.0)
    expect loudness(samples, 0.0, voice.seconds) > 0.002
    expect samples[samples.size - 1].abs() < 0.001
  }
}

test "the sounds that mark a time are at their loudest from the start" {
  for voice in [Voice.snare, Voice.thunder, Voice.drip] {
    samples = render(voice, rate)
    expect loudness(samples, 0.0, 0.01) > loudness(samples, 0.04, 0.1)
  }
}

test "a clap stands out over the one just before it" {
  samples = render(:thunder, rate)
  expect loudness(samples, 0.0, 0.04) > 2.0 * loudness(samples, 0.15, 0.19)
}
