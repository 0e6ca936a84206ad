// The page's only way to make a sound. It's a port, so that tests can hear what's played.
import browser
import ./mix { Clip }
import ./synth

pub port Speaker {
  // A browser only allows sound after a click or a key press, so this is called from those.
  turn_on()
  play(clip: Clip)

  // Holds every clip where it is, until the next `turn_on`.
  hold()
  drop_clips()
  set_muted(is_muted: Bool)

  // `level` runs from 0 to 1, and `side` from -1 on her left to 1 on her right.
  place_river(level: F64, side: F64)
}

// The speakers have their own clock, in seconds, which may fall behind the swim's. A click then
// waits up to this long for the last one's echoes, and leaves a small gap after them.
const longest_wait = 0.1
const click_gap = 0.005

data Playing { source: AudioBufferSourceNode, ends_at: F64 }

type Rig {
  context: AudioContext,
  volume: GainNode,
  clips: GainNode,
  river_level: GainNode,
  river_side: StereoPannerNode,
  playing: List<Playing> = [],
  next_click_at: F64 = 0.0,
}

var rig: Rig? = none

pub data WebAudio {}

pub WebAudio is Speaker {
  fn turn_on(self) { start() }
  fn play(self, clip: Clip) { play_clip(clip) }
  fn hold(self) { set_running(false) }
  fn drop_clips(self) { stop_clips() }

  fn set_muted(self, is_muted: Bool) {
    set_volume(if is_muted { 0.0 } else { 1.0 })
  }

  fn place_river(self, level: F64, side: F64) { move_river(level, side) }
}

fn start() {
  if @rig is none and window.supports("AudioContext") { @rig = Rig(AudioContext()) }
  set_running(true)
}

// If the browser refuses, as it may with no speakers, she can still swim by the marks.
action set_running(is_running: Bool) {
  overlap if running

  context = @rig?.context else return
  if is_running {
    await context.resume() catch _ {}
  } else {
    await context.suspend() catch _ {}
  }
}

fn Rig.new(context: AudioContext) -> Rig {
  volume = GainNode(context)
  clips = GainNode(context)
  river = AudioBufferSourceNode(
    context,
    buffer: buffer_of(Clip.centered(synth.noise(3000))),
    loop_value: true,
  )
  rumble = BiquadFilterNode(context, type: :lowpass, frequency: 340)
  river_level = GainNode(context, gain: 0)
  river_side = StereoPannerNode(context)
  river.connect(rumble)
  rumble.connect(river_level)
  river_level.connect(river_side)
  river_side.connect(volume)
  clips.connect(volume)
  volume.connect(context.destination)
  river.start()
  Rig { context, volume, clips, river_level, river_side }
}

fn buffer_of(clip: Clip) -> AudioBuffer {
  buffer = AudioBuffer(
    length: clip.left.size,
    number_of_channels: 2,
    sample_rate: synth.samples_per_ms * 1000,
  )
  buffer.copy_to_channel(clip.left, 0)
  buffer.copy_to_channel(clip.right, 1)
  buffer
}

fn play_clip(clip: Clip) {
  if edit @rig is some(rig) {
    source = AudioBufferSourceNode(rig.context, buffer: buffer_of(clip))
    now = rig.context.current_time
    starts_at = if clip.last_echo_ms is some(ms) { rig.take_turn(now, ms) } else { now }
    source.connect(rig.clips)
    source.start(starts_at)
    seconds = F64(clip.left.size) / F64(synth.samples_per_ms * 1000)
    rig.playing.retain(earlier => earlier.ends_at > now)
    rig.playing.push(Playing { source, ends_at: starts_at + seconds })
  }
}

// Returns when a click may start, so that no echo of an earlier one follows it. If that would be
// too long to wait, as it is while the sound is off, they're cut off.
fn Rig.take_turn(edit self, now: F64, last_echo_ms: Int) -> F64 {
  if @next_click_at > now + longest_wait { @cut_off() }
  starts_at = max(now, @next_click_at)
  @next_click_at = starts_at + F64(last_echo_ms) / 1000.0 + click_gap
  starts_at
}

fn stop_clips() {
  if edit @rig is some(rig) { rig.cut_off() }
}

// While the sound is off, a source never ends, and the browser would keep its samples for good.
fn Rig.cut_off(edit self) {
  for one in @playing {
    one.source.stop()
    one.source.buffer = none
  }

  @playing.clear()
  @next_click_at = 0.0
}

fn move_river(level: F64, side: F64) {
  if @rig is some(rig) {
    rig.river_level.gain.set_target_at_time(0.4 * level, rig.context.current_time, 0.5)
    rig.river_side.pan.set_target_at_time(side, rig.context.current_time, 0.15)
  }
}

fn set_volume(level: F64) {
  if @rig is some(rig) {
    rig.volume.gain.set_target_at_time(level, rig.context.current_time, 0.01)
  }
}
