// Plays a solo as a WAV file, at the pitches that its staff shows.
import math { tau }
import random
import ./staff { steps_below_middle }

const sample_rate = 44_100
const beat = 0.72      // in seconds
const peak = 26_000.0  // out of 32,767

// How many semitones each of B, A, G, F, E, D and C is below B.
const semitones_below_b = [0, 2, 4, 6, 7, 9, 11]

pub fn frequency(note: Size) -> F64 {
  steps = steps_below_middle(note)
  below_b = 12 * steps.floor_div(7) + semitones_below_b[steps.floor_mod(7)]
  440.0 * F64(2.0).pow(F64(2 - below_b) / 12.0)
}

pub fn record(notes: [Size]) -> List<u8> {
  var samples = List.filled(samples_in(beat * F64(notes.size + 1) + 1.5), 0.0), rng = random.new(1)
  for turn, note in notes {
    start = samples_in(beat * F64(turn))
    length = if turn == notes.size - 1 { 2.0 * beat } else { 0.94 * beat }
    blow(edit samples[start..start + samples_in(length)], frequency(note), edit rng)
  }

  echo(edit samples)
  wav(samples)
}

fn samples_in(seconds: F64) -> Size {
  (seconds * F64(sample_rate)).to_int(0, 1 << 30) else panic("a solo lasts a few seconds")
}

// A soft, breathy horn. It slides up into the note, brightens as it swells, and wavers if it's
// held.
fn blow(edit samples: [F64], pitch: F64, edit rng: random.Rng) {
  length = F64(samples.size) / F64(sample_rate)
  var phase = 0.0, air = 0.0
  for at, edit sample in samples {
    time = F64(at) / F64(sample_rate)
    loudness =
      min(time / 0.06, 1.0) * min((length - time) / 0.14, 1.0) * (1.0 - 0.3 * time / length)
    bend = -0.03 * (-time / 0.03).exp() + 0.005 * min(time, 1.0) * (tau * 5.2 * time).sin()
    phase += tau * pitch * (1.0 + bend) / F64(sample_rate)

    var tone = 0.0
    for harmonic in 1..=8 {
      tone += (0.2 + 0.42 * loudness).powi(harmonic - 1) * (F64(harmonic) * phase).sin()
    }

    air += 0.2 * (2.0 * rng.float() - 1.0 - air)
    sample += loudness * (tone + 0.12 * air)
  }
}

// The far shore of the lake.
fn echo(edit samples: [F64]) {
  for (seconds, strength) in [(0.083, 0.18), (0.31, 0.22)] {
    delay = samples_in(seconds)
    for at in delay..samples.size { samples[at] += strength * samples[at - delay] }
  }
}

// One channel of 16 bits, scaled so that the loudest sample is `peak`.
fn wav(samples: [F64]) -> List<u8> {
  var loudest = F64.epsilon()
  for sample in samples { loudest = max(loudest, sample.abs()) }

  var file = copy "RIFF".bytes
  file.put_le32(u32(36 + 2 * samples.size))
  file.extend("WAVEfmt ")
  file.put_le32(16)  // the size of the next six fields
  file.put_le16(1)   // uncompressed
  file.put_le16(1)   // channels
  file.put_le32(sample_rate)
  file.put_le32(2 * sample_rate)  // bytes in a second
  file.put_le16(2)                // bytes in a sample
  file.put_le16(16)               // bits in a sample
  file.extend("data")
  file.put_le32(u32(2 * samples.size))
  for sample in samples {
    level = (sample / loudest * peak).round().to_int() else panic("a sample is a number")
    file.put_le16(u16.wrap(level))  // two's complement
  }

  file
}
