// The sound of a bell, worked out sample by sample as a sum of fading sine waves.
import math { tau }
import random
import ./row { Bell }

pub table Voice | label: Str    | deepest_hertz: F64 {
  tower         | "Tower bells" | 349.23
  hand          | "Handbells"   | 523.25
}

// One of a bell's tones. `ratio` compares it with the note that's heard, and after `seconds` it has
// faded to about a third.
data Partial { ratio: F64, strength: F64, seconds: F64 }

// Founders call the first five the hum, prime, tierce, quint and nominal. The tierce is a minor
// third, which makes a church bell sound solemn. The last two beat against the hum and the nominal,
// as they do in a casting that isn't quite round.
const tower_partials = [
  Partial { ratio: 0.5, strength: 0.28, seconds: 1.4 },
  Partial { ratio: 1.0, strength: 0.45, seconds: 0.8 },
  Partial { ratio: 1.19, strength: 0.45, seconds: 0.6 },
  Partial { ratio: 1.5, strength: 0.1, seconds: 0.4 },
  Partial { ratio: 2.0, strength: 1.0, seconds: 0.5 },
  Partial { ratio: 2.52, strength: 0.16, seconds: 0.16 },
  Partial { ratio: 2.99, strength: 0.6, seconds: 0.26 },
  Partial { ratio: 4.12, strength: 0.4, seconds: 0.15 },
  Partial { ratio: 5.38, strength: 0.22, seconds: 0.08 },
  Partial { ratio: 6.73, strength: 0.14, seconds: 0.04 },
  Partial { ratio: 8.15, strength: 0.1, seconds: 0.02 },
  Partial { ratio: 0.503, strength: 0.08, seconds: 1.2 },
  Partial { ratio: 2.006, strength: 0.2, seconds: 0.55 },
]

// A handbell is tuned to just its note and the twelfth above.
const hand_partials = [
  Partial { ratio: 1.0, strength: 1.0, seconds: 0.6 },
  Partial { ratio: 1.003, strength: 0.15, seconds: 0.7 },
  Partial { ratio: 3.0, strength: 0.45, seconds: 0.3 },
  Partial { ratio: 5.43, strength: 0.14, seconds: 0.07 },
  Partial { ratio: 8.2, strength: 0.07, seconds: 0.025 },
]

// The bells are the first six notes of a major scale, from the top down.
const semitones_above_deepest = [9.0, 7.0, 5.0, 4.0, 2.0, 0.0]

const ring_seconds = 3.0

// Many strikes overlap, so each has to leave room for the others.
const loudest_sample = 0.4

fn pitch(voice: Voice, bell: Bell) -> F64 {
  voice.deepest_hertz * (semitones_above_deepest[bell - 1] / 12.0).exp2()
}

pub fn samples(voice: Voice, bell: Bell, sample_rate: F64) -> List<F32> {
  var wave = List.filled((ring_seconds * sample_rate).to_int_clamped(0), 0.0)
  partials: [Partial] = if voice == :tower { tower_partials } else { hand_partials }
  scale = loudest_sample / math.sum_of(partials, partial => partial.strength)
  for partial in partials {
    add_partial(edit wave, partial, pitch(voice, bell), sample_rate)
  }

  // Both ends are eased, since a sudden start or stop would click.
  var eased = List<F32>()
  for i, sample in wave {
    seconds = F64(i) / sample_rate
    eased.push(F32(sample * scale * min(min(seconds / 0.0015, ring_seconds - seconds), 1.0)))
  }

  eased
}

// A point that turns and shrinks a little at each sample traces a fading sine, with no call to
// `sin`.
fn add_partial(edit wave: [F64], partial: Partial, hertz: F64, sample_rate: F64) {
  angle = tau * hertz * partial.ratio / sample_rate

  // A tone above half the sample rate would be heard as a false, lower one.
  if angle >= math.pi { return }

  shrink = (-1.0 / (partial.seconds * sample_rate)).exp()
  (cosine, sine) = (shrink * angle.cos(), shrink * angle.sin())
  var x = partial.strength, y = 0.0
  for edit sample in wave {
    sample += y
    (x, y) = (x * cosine - y * sine, x * sine + y * cosine)
  }
}

// How a stone tower answers a clap: with noise that's dull, and dies away in about two seconds.
pub fn echo(sample_rate: F64, seed: Int) -> List<F32> {
  var dice = random.new(seed), level = 0.0, wave = List<F32>()
  for i in 0..(2.0 * sample_rate).to_int_clamped(0) {
    level += 0.35 * (2.0 * dice.float() - 1.0 - level)
    wave.push(F32(level * (-3.2 * F64(i) / sample_rate).exp()))
  }

  wave
}
