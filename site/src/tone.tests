const rate = 16_000.0

// How much of a wave's first half second is at this frequency.
fn strength_at(wave: [F32], hertz: F64) -> F64 {
  var x = 0.0, y = 0.0
  for i, sample in wave[..8000] {
    x += F64(sample) * (tau * hertz * F64(i) / rate).cos()
    y += F64(sample) * (tau * hertz * F64(i) / rate).sin()
  }

  x.hypot(y)
}

// Which of these frequencies is the strongest, counting from 1.
fn strongest(wave: [F32], notes: [F64]) -> Int {
  strengths = notes.map(hertz => strength_at(wave, hertz))
  (strengths.find_where(one => strengths.all(other => other <= one)) else panic("no notes")) + 1
}

fn peak(wave: [F32]) -> F32 {
  var highest: F32 = 0.0
  for sample in wave { highest = max(highest, sample.abs()) }
  highest
}

test "the handbells run down the scale of C major, from A" {
  notes = [880.0, 784.0, 698.5, 659.3, 587.3, 523.3]
  for bell in 1..=6 { expect strongest(samples(:hand, bell, rate), notes) == bell }
}

// A tower bell's strongest partial is an octave above the note that's heard.
test "the tower bells run down the scale of F major, from D" {
  notes = [1174.7, 1046.5, 932.3, 880.0, 784.0, 698.5]
  for bell in 1..=6 { expect strongest(samples(:tower, bell, rate), notes) == bell }
}

test "a strike starts from silence, can be heard, and fades back to silence" {
  wave = samples(each(Voice.tower, Voice.hand), each(1, 6), rate)
  expect wave.size == 48_000 and wave[0] == 0.0
  expect 0.2 < peak(wave[..1600]) and peak(wave) <= 0.4
  expect peak(wave[47_900..]) < 0.001
}

test "the echo dies away" {
  wave = echo(rate, 1)
  expect peak(wave[31_000..]) * 100.0 < peak(wave[..1000])
}
