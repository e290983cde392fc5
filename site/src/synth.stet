// Works out every sound that the page makes, one sample at a time. The tuned ones are all in D.
import math { pi, tau }

// `level` is how loud the voice's loudest sample is, which sets its place in the mix. `wetness` is
// how much of it echoes around the valley.
pub table Voice | seconds: F64 | level: F64 | wetness: F64 {
  snare         | 0.35         | 0.6        | 0.12
  thunder       | 3.0          | 0.75       | 0.3
  handpan       | 2.0          | 0.26       | 0.5
  chime         | 1.2          | 0.07       | 0.7
  drip          | 0.12         | 0.2        | 0.15
  tick          | 0.05         | 0.07       | 0.05
  bass          | 2.8          | 0.2        | 0.0
  pad           | 7.5          | 0.04       | 0.6
  rain          | 6.0          | 0.045      | 0.0
}

const d2 = 73.416
const echo_seconds = 2.2

// White noise from a linear congruential generator, which is quick enough to run for every sample.
type Noise { state: u32 }

fn Noise.next(edit self) -> F64 {
  @state = @state *% 1_664_525 +% 1_013_904_223
  F64(@state) / 2_147_483_648.0 - 1.0
}

// Two one-pole filters in a row.
type LowPass { rate: F64, first: F64 = 0.0, second: F64 = 0.0 }

fn LowPass.next(edit self, sample: F64, cutoff: F64) -> F64 {
  pull = tau * cutoff / (tau * cutoff + @rate)
  @first += pull * (sample - @first)
  @second += pull * (@first - @second)
  @second
}

fn sine(frequency: F64, time: F64) -> F64 { (tau * frequency * time).sin() }
fn decay(time: F64, lifetime: F64) -> F64 { (-time / lifetime).exp() }

// A sine whose pitch slides from one frequency toward another.
fn glide(from: F64, to: F64, lifetime: F64, time: F64) -> F64 {
  (tau * (to * time + (from - to) * lifetime * (1.0 - decay(time, lifetime)))).sin()
}

// The shell's two tones, and the rattle of the wires.
fn snare(time: F64, white: F64, edit filter: LowPass) -> F64 {
  shell = glide(260.0, 185.0, 0.012, time) * decay(time, 0.045)
    + 0.45 * sine(332.0, time) * decay(time, 0.03)
  wires = white - filter.next(white, 2200.0)
  0.8 * shell + wires * (0.5 * decay(time, 0.008) + 0.75 * decay(time, 0.06))
}

// A crack that quickly darkens, over a thump, and then a rumble. The rumble stays low, so that the
// next clap can be heard through it.
fn thunder(time: F64, white: F64, edit bright: LowPass, edit dark: LowPass) -> F64 {
  crackle = 1.0 + 0.45 * sine(37.0, time) * sine(59.0, time)
  crack = bright.next(white, 600.0 + 5000.0 * decay(time, 0.035)) * crackle
    * (decay(time, 0.07) + 0.16 * decay(time, 0.5))
  thump = glide(130.0, 49.0, 0.04, time) * decay(time, 0.14)
  roll = 1.0 + 0.4 * sine(2.3, time) + 0.3 * sine(5.9, time)
  rumble = dark.next(white, 150.0) * roll * (1.0 - decay(time, 0.12)) * decay(time, 0.8)
  2.2 * crack + 0.55 * thump + 3.0 * rumble
}

fn handpan(time: F64) -> F64 {
  sine(2.0 * d2, time) * decay(time, 0.6)
    + 0.7 * sine(4.004 * d2, time) * decay(time, 0.42)
    + 0.35 * sine(5.995 * d2, time) * decay(time, 0.25)
}

fn chime(time: F64) -> F64 {
  sine(16.0 * d2, time) * decay(time, 0.28) + 0.3 * sine(48.0 * d2, time) * decay(time, 0.08)
}

// The overtones let small speakers play it.
fn bass(time: F64) -> F64 {
  overtones = 0.6 * sine(2.0 * d2, time) + 0.3 * sine(3.0 * d2, time) * decay(time, 0.5)
  (sine(d2, time) + overtones) * decay(time, 0.9) * (1.0 - decay(time, 0.006))
}

fn pad(time: F64) -> F64 {
  sine(4.0 * d2, time) + 0.5 * sine(4.012 * d2, time) + 0.18 * sine(7.99 * d2, time)
}

// A hiss, with a drop on the roof now and then.
fn rain(white: F64, edit high: LowPass, edit low: LowPass) -> F64 {
  drop = if white.abs() > 0.9992 { 5.0 * white } else { white }
  high.next(drop, 6000.0) - low.next(drop, 900.0)
}

// `rate` is the number of samples in a second.
pub fn render(voice: Voice, rate: F64) -> List<F32> {
  var noise = Noise { state: 2027 }, first = LowPass { rate }, second = LowPass { rate }
  var samples = List<F64>()
  for i in 0..(voice.seconds * rate).to_int_clamped() {
    time = F64(i) / rate
    swell = (pi * time / voice.seconds).sin()
    sample = match voice {
      :snare => snare(time, noise.next(), edit first)
      :thunder => thunder(time, noise.next(), edit first, edit second)
      :handpan => handpan(time)
      :chime => chime(time)
      :drip => glide(750.0, 1500.0, 0.02, time) * decay(time, 0.02)
      :tick => sine(24.0 * d2, time) * decay(time, 0.008)
      :bass => bass(time)
      :pad => pad(time) * swell
      :rain => rain(noise.next(), edit first, edit second) * swell
    }

    // The last tenth fades out, since a sound that's cut off clicks.
    samples.push(sample * min(1.0, 10.0 * (1.0 - time / voice.seconds)))
  }

  scaled_to(samples, voice.level)
}

// One ear's worth of what a single click would sound like as it echoes around the valley.
pub fn valley_echo(ear: u32, rate: F64) -> List<F32> {
  var noise = Noise { state: ear }, filter = LowPass { rate }
  var samples = List<F64>()
  for i in 0..(echo_seconds * rate).to_int_clamped() {
    time = F64(i) / rate
    samples.push(filter.next(noise.next(), 500.0 + 4000.0 * decay(time, 0.3)) * decay(time, 0.45))
  }

  scaled_to(samples, 1.0)
}

fn scaled_to(samples: [F64], level: F64) -> List<F32> {
  var peak = 0.0
  for sample in samples { peak = max(peak, sample.abs()) }
  samples.map(sample => F32(sample * level / peak))
}
