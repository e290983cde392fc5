// Plays notes through the browser's Web Audio.
import browser
import ./music { Note }
import ./synth { Voice }

pub port Speaker {
  // A browser allows sound only after a click or a key press, so call this from one.
  wake()

  // `time` is when the note should be heard, on the clock that frames and events use. If that has
  // passed, it's played at once.
  play(note: Note, time: F64)

  // Fades out all that's playing, and drops all that's waiting to.
  hush()
  set_volume(percent: Int)
}

data Rig {
  context: AudioContext,
  // There's one for each voice, in order.
  buffers: List<AudioBuffer>,
  master: GainNode,
  bus: Bus,
}

// Notes go in to `dry` and `echo`. Replacing the bus is what silences them.
data Bus { dry: GainNode, echo: ConvolverNode }

var rig: Rig? = none

pub data WebAudio {}

pub WebAudio is Speaker {
  fn wake(self) { wake_up() }

  fn play(self, note: Note, time: F64) {
    if speaker.rig is some(ready) { ready.play(note, time) }
  }

  fn hush(self) {
    if edit speaker.rig is some(ready) { ready.hush() }
  }

  fn set_volume(self, percent: Int) {
    if speaker.rig is some(ready) { ready.master.gain.value = (F64(percent) / 100.0).powi(2) }
  }
}

fn wake_up() {
  if @rig is none and window.supports("AudioContext") { @rig = build_rig() }
  resume()
}

// A phone suspends the sound when the page is put away.
action resume() {
  overlap if running

  context = @rig?.context else return
  await context.resume() catch _ { return }
}

fn build_rig() -> Rig {
  context = AudioContext(latency_hint: :interactive)
  limiter = DynamicsCompressorNode(context, threshold: -6, knee: 4, ratio: 16, attack: 0.002)
  master = GainNode(context)
  master.connect(limiter).connect(context.destination)
  buffers = Voice.all.map(voice => buffer_of(context, [synth.render(voice, context.sample_rate)]))
  Rig { context, buffers, master, bus: build_bus(context, master) }
}

fn build_bus(context: AudioContext, master: GainNode) -> Bus {
  rate = context.sample_rate
  valley = buffer_of(context, [synth.valley_echo(1, rate), synth.valley_echo(2, rate)])
  bus = Bus { dry: GainNode(context), echo: ConvolverNode(context, buffer: valley) }
  bus.echo.connect(bus.dry).connect(master)
  bus
}

fn buffer_of(context: AudioContext, channels: [List<F32>]) -> AudioBuffer {
  buffer = context.create_buffer(channels.size, channels[0].size, context.sample_rate)
  for index, samples in channels { buffer.copy_to_channel(samples, index) }
  buffer
}

fn Rig.play(self, note: Note, time: F64) {
  // A suspended context's clock is stopped, so its notes would all come at once when it woke.
  if @context.state != :running { return }

  speed = (F64(note.pitch) / 12.0).exp2()
  source = AudioBufferSourceNode(@context, buffer: @buffers[Int(note.voice)], playback_rate: speed)
  placed = source
    .connect(GainNode(@context, gain: note.gain))
    .connect(StereoPannerNode(@context, pan: note.pan))
  placed.connect(@bus.dry)
  placed.connect(GainNode(@context, gain: note.voice.wetness)).connect(@bus.echo)

  wait = (time - window.performance.now()) / 1000.0 - @latency()
  source.start(@context.current_time + max(wait, 0.0))
}

// How many seconds the device says that a note takes to reach the ear. Older Safaris say less.
fn Rig.latency(self) -> F64 {
  @context.base_latency
    + (if @context.supports("outputLatency") { @context.output_latency } else { 0.0 })
}

fn Rig.hush(edit self) {
  @bus.dry.gain.set_target_at_time(0, @context.current_time, 0.04)
  @bus = build_bus(@context, @master)
}
