// Mixes a click and all of its echoes into one stereo clip. That ties each echo to its own click,
// and keeps its delay exact however the browser's frames fall.
import math { pi }
import ../clicks { Echo, half_beam, round_trip }
import ./synth { Instrument, Orchestra, samples_per_ms, tone_ms }

// Sound from the edge of the beam reaches the far ear this much later.
const ear_lag_ms = 0.6

// Echoes that are this many centimeters apart, or fewer, blend into one sound.
const blend_range = 40

// A click's clip has `last_echo_ms`, the delay of its last echo, which is 0 in open water.
pub data Clip { left: List<F32>, right: List<F32>, last_echo_ms: Int? = none }

pub fn Clip.centered(samples: [F32]) -> Clip { Clip { left: samples, right: samples } }

pub fn click_with(echoes: [Echo], orchestra: Orchestra) -> Clip {
  // Each echo is mixed in, and nothing else is.
  claim Clip.add.calls.size == echoes.size
  claim every echo in echoes { Clip.add(echo: echo) called }
  claim result.last_echo_ms is some(last)
    and every echo in echoes { echo.arrives_at() - echo.click.sent_at <= last }

  var samples = synth.click()
  samples.grow_by(tone_ms * samples_per_ms - samples.size, 0.0)
  var clip = Clip.centered(samples)
  for echo in echoes {
    clip.add(echo, orchestra.instrument_for(echo.source), loudness(echo, echoes))
  }

  soften(edit clip.left)
  soften(edit clip.right)
  clip.last_echo_ms = echoes.map(echo => round_trip(echo.distance)).max() else 0
  clip
}

// A near thing is louder. One that returns many echoes is louder too, but not many times as loud.
fn loudness(echo: Echo, echoes: [Echo]) -> F64 {
  crowd = echoes.count(other => {
    other.source.kind.voice == echo.source.kind.voice
      and (other.distance - echo.distance).abs() <= blend_range
  })

  0.5 / (1.0 + F64(echo.distance) / 600.0) / F64(crowd).pow(0.85)
}

// The beam is stretched over most of the stereo field, so that small angles are easy to hear.
fn Clip.add(edit self, echo: Echo, instrument: Instrument, gain: F64) {
  arrival = (echo.arrives_at() - echo.click.sent_at) * samples_per_ms
  side = F64(echo.bearing) / F64(half_beam)
  lag = (side * ear_lag_ms * F64(samples_per_ms)).to_int_clamped()
  pan = (1.0 + 0.85 * side) * pi / 4.0
  play(edit @left, arrival + max(lag, 0), instrument, F32(gain * pan.cos()))
  play(edit @right, arrival + max(-lag, 0), instrument, F32(gain * pan.sin()))
}

fn play(edit ear: [F32], start: Int, instrument: Instrument, gain: F32) {
  for i, level in instrument.envelope {
    ear[start + i] += instrument.tone[start + i] * level * gain
  }
}

// Bends loud peaks down, so that no sample goes past full scale.
fn soften(edit ear: [F32]) {
  for edit sample in ear { sample /= (1.0 + sample * sample).sqrt() }
}
