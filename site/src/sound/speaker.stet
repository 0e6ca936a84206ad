// The page's only way to make a sound. It's a port, so that tests can hear what's played.
import browser
import ./mix { Clip }
import ./synth

pub port Speaker {
  // A browser only allows sound after a click or a key press, so this is called from those.
  turn_on()
  play(clip: Clip)

  // Holds every clip where it is, until the next `turn_on`.
  hold()
  drop_clips()
  set_muted(is_muted: Bool)

  // `level` runs from 0 to 1, and `side` from -1 on her left to 1 on her right.
  place_river(level: F64, side: F64)
}

type Rig {
  context: AudioContext,
  volume: GainNode,
  clips: GainNode,
  river_level: GainNode,
  river_side: StereoPannerNode,
  late_clip: AudioBufferSourceNode? = none,
}

var rig: Rig? = none

pub data WebAudio {}

pub WebAudio is Speaker {
  fn turn_on(self) { start() }
  fn play(self, clip: Clip) { play_clip(clip) }
  fn hold(self) { set_running(false) }
  fn drop_clips(self) { unplug_clips() }

  fn set_muted(self, is_muted: Bool) {
    set_volume(if is_muted { 0.0 } else { 1.0 })
  }

  fn place_river(self, level: F64, side: F64) { move_river(level, side) }
}

fn start() {
  if @rig is none and window.supports("AudioContext") { @rig = Rig(AudioContext()) }
  set_running(true)
}

// If the browser refuses, as it may with no speakers, she can still swim by the marks.
action set_running(is_running: Bool) {
  overlap if running

  context = @rig?.context else return
  if is_running {
    await context.resume() catch _ {}
  } else {
    await context.suspend() catch _ {}
  }
}

fn Rig.new(context: AudioContext) -> Rig {
  volume = GainNode(context)
  river = AudioBufferSourceNode(
    context,
    buffer: buffer_of(Clip.centered(synth.noise(3000))),
    loop_value: true,
  )
  rumble = BiquadFilterNode(context, type: :lowpass, frequency: 340)
  river_level = GainNode(context, gain: 0)
  river_side = StereoPannerNode(context)
  river.connect(rumble)
  rumble.connect(river_level)
  river_level.connect(river_side)
  river_side.connect(volume)
  volume.connect(context.destination)
  river.start()
  Rig { context, volume, clips: input_to(volume), river_level, river_side }
}

fn input_to(volume: GainNode) -> GainNode {
  input = GainNode(volume.context)
  input.connect(volume)
  input
}

fn buffer_of(clip: Clip) -> AudioBuffer {
  buffer = AudioBuffer(
    length: clip.left.size,
    number_of_channels: 2,
    sample_rate: synth.samples_per_ms * 1000,
  )
  buffer.copy_to_channel(clip.left, 0)
  buffer.copy_to_channel(clip.right, 1)
  buffer
}

// A clip starts late if the browser hasn't turned the sound on yet. The next one then cuts it off,
// or its echoes would follow the wrong click.
fn play_clip(clip: Clip) {
  if edit @rig is some(rig) {
    if rig.late_clip.take() is some(late) { cut_off(late) }
    source = AudioBufferSourceNode(rig.context, buffer: buffer_of(clip))
    source.connect(rig.clips)
    source.start()
    if rig.context.state != :running { rig.late_clip = source }
  }
}

// While the sound is off, a source never ends, and the browser would keep its samples for good.
fn cut_off(source: AudioBufferSourceNode) {
  source.stop()
  source.buffer = none
}

fn move_river(level: F64, side: F64) {
  if @rig is some(rig) {
    rig.river_level.gain.set_target_at_time(0.4 * level, rig.context.current_time, 0.5)
    rig.river_side.pan.set_target_at_time(side, rig.context.current_time, 0.15)
  }
}

fn unplug_clips() {
  if edit @rig is some(rig) {
    rig.clips.disconnect()
    rig.clips = input_to(rig.volume)
  }
}

fn set_volume(level: F64) {
  if @rig is some(rig) {
    rig.volume.gain.set_target_at_time(level, rig.context.current_time, 0.01)
  }
}
