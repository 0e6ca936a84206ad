// Makes every sound on the page out of sines and noise.
import math { tau }
import random
import ../things { Thing, Voice }

pub const samples_per_ms = 32

// `level` gives the wave's height at a time in seconds.
fn wave(ms: Int, level: fn(F64) -> F64) -> List<F32> {
  List.filled_by(ms * samples_per_ms, i => F32(level(F64(i) / F64(samples_per_ms * 1000))))
}

fn sine(hertz: F64, time: F64) -> F64 { (tau * hertz * time).sin() }

// A loudness that rises for `attack` seconds, and then dies away.
fn strike(time: F64, attack: F64, decay: F64) -> F64 {
  if time < 0.0 { 0.0 } else { min(time / attack, 1.0) * (-time / decay).exp() }
}

// An echo is a steady tone, shaped by an envelope that opens when the echo arrives. The tone runs
// from the moment of the click, so echoes from neighboring bits of bark are in step, and add up
// where they might otherwise cancel out.
pub data Instrument { tone: List<F32>, envelope: List<F32> }

// This outlasts the slowest click and the ring of its last echo.
pub const tone_ms = 950

// Thicker wood knocks lower. The notes are pentatonic, so any stand of trees is in tune.
const knock_notes = [
  (14, 880.0), (20, 784.0), (26, 659.3), (36, 587.3), (48, 523.3), (64, 392.0), (1000, 293.7),
]

pub type Orchestra {
  knocks: List<Instrument>,
  hiss: Instrument,
  chirp: Instrument,
  thud: Instrument,
}

pub fn Orchestra.new() -> Orchestra {
  Orchestra {
    knocks: knock_notes.map(((_, hertz)) => knock(hertz)),
    hiss: hiss(),
    chirp: chirp(),
    thud: thud(),
  }
}

pub fn Orchestra.instrument_for(self, source: Thing) -> read Instrument {
  match source.kind.voice {
    :knock => @knocks[knock_notes.count(((radius, _)) => radius < source.radius)]
    :hiss => @hiss
    :chirp => @chirp
    :thud => @thud
  }
}

fn knock(hertz: F64) -> Instrument {
  Instrument {
    tone: wave(
      tone_ms,
      t => 0.8 * sine(hertz, t) + 0.22 * sine(hertz * 2.76, t) + 0.06 * sine(hertz * 5.4, t),
    ),
    envelope: wave(120, t => strike(t, 0.0004, 0.02)),
  }
}

// The difference between one random sample and the next has little bass.
fn hiss() -> Instrument {
  noise = noise(tone_ms + 1)
  Instrument {
    tone: List.filled_by(tone_ms * samples_per_ms, i => (noise[i + 2] - noise[i]) * 0.32),
    envelope: wave(180, t => strike(t, 0.012, 0.04)),
  }
}

// Its pitch slides up from 1,800 to 3,000 Hz, 20 times a second.
fn chirp() -> Instrument {
  Instrument {
    tone: wave(tone_ms, t => 0.6 * sine(1800.0 + 12_000.0 * t.floor_mod(0.05), t.floor_mod(0.05))),
    envelope: wave(160, t => strike(t, 0.003, 0.035)),
  }
}

fn thud() -> Instrument {
  Instrument {
    tone: wave(tone_ms, t => 0.7 * sine(131.0, t) + 0.4 * sine(196.0, t) + 0.15 * sine(311.0, t)),
    envelope: wave(180, t => strike(t, 0.006, 0.034)),
  }
}

pub fn noise(ms: Int) -> List<F32> {
  var rng = random.new(ms)
  wave(ms, _ => 2.0 * rng.float() - 1.0)
}

pub fn click() -> List<F32> {
  wave(8, t => 0.3 * strike(t, 0.0001, 0.0012) * (sine(2900.0, t) + 0.5 * sine(4700.0, t)))
}

pub fn bump() -> List<F32> {
  wave(300, t => 0.5 * strike(t, 0.004, 0.05) * sine(110.0 - 90.0 * t, t))
}

// Two soft throbs, deeper and slower to swell than any echo. Their overtones are for small
// speakers.
pub fn heartbeat() -> List<F32> {
  wave(500, t => throb(52.0, t) + 0.75 * throb(62.0, t - 0.24))
}

fn throb(hertz: F64, time: F64) -> F64 {
  if not 0.0 < time < 0.16 { return 0.0 }
  tone = [1.0, 2.0, 3.0, 4.0].sum(overtone => sine(overtone * hertz, time) / overtone.pow(1.3))
  0.22 * sine(0.5 / 0.16, time).powi(2) * tone
}

// Two rising bubbles.
pub fn gulp() -> List<F32> { wave(400, t => bubble(420.0, t) + bubble(630.0, t - 0.09)) }

fn bubble(hertz: F64, time: F64) -> F64 {
  0.25 * strike(time, 0.004, 0.045) * sine(hertz * (1.0 + 5.0 * time), time)
}

// A slow, rising chord, in the same key as the trees.
pub fn sunrise() -> List<F32> {
  notes = [196.0, 261.6, 392.0, 523.3, 587.3, 659.3, 784.0]
  wave(5000, t => {
    var level = 0.0
    for i, hertz in notes {
      level += 0.09 * strike(t - 0.24 * F64(i), 0.02, 1.2) * sine(hertz, t)
    }

    level * min(5.0 - t, 1.0)
  })
}
