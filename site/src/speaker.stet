// Where the sound comes out. It's a port, so that a test can listen to what the page rings.
import browser
import ./row { Bell, rounds }
import ./tone { Voice }

pub data Strike {
  bell: Bell,
  voice: Voice,

  // From 0 to 1.
  loudness: F64,

  // How long after the last strike this one belongs, if it's keeping time with that one.
  gap: Duration? = none,
}

pub port Speaker {
  // Gets a voice ready, and says whether the browser can make sound. A browser allows that only
  // after a click or a key press, so this has to be called by a handler, before it waits.
  wake(voice: Voice) -> Bool
  strike(strike: Strike)
}

// The page's timers are unsteady, so each strike is booked this far ahead on the audio clock.
const head_start = 70ms

// When to sound a strike. It keeps exact time with the last one, unless the two clocks have drifted
// apart. If the page was held up, the beat starts afresh. If the sound is behind, it hurries a
// little to catch up, and once it's a second behind, the strike is left out.
fn strike_time(now: Duration, last_time: Duration, gap: Duration?) -> Duration? {
  // Whatever the clocks do, a bell never crowds the one before it, and isn't long in coming.
  claim if result is some(time) {
    now <= time <= now + 1s
      and if gap is some(rest) and rest > 0s { time >= last_time + (rest - rest / 10) }
  }

  claim if result is none { gap is some(rest) and last_time + rest.abs() > now + 1s }

  rest = gap else return now + head_start
  in_time = last_time + rest
  if in_time < now { return now + head_start }
  if in_time <= now + head_start * 3 { return in_time }
  hurried = last_time + (rest - rest / 10)
  if hurried <= now + 1s { max(hurried, now) } else { none }
}

// The audio graph. Each bell is sent to `mixer`, which is heard both directly and through an echo.
data Belfry { context: AudioContext, mixer: GainNode }

fn build_belfry() -> Belfry {
  context = AudioContext()
  (mixer, echo_volume) = (GainNode(context, gain: 1.7), GainNode(context, gain: 0.45))
  echo = ConvolverNode(
    context,
    buffer: buffer_of(context, [1, 2].map(seed => tone.echo(context.sample_rate, seed))),
  )
  limiter = DynamicsCompressorNode(context, threshold: -8, knee: 6)
  mixer.connect(limiter)
  mixer.connect(echo).connect(echo_volume).connect(limiter)
  limiter.connect(context.destination)
  Belfry { context, mixer }
}

fn buffer_of(context: AudioContext, channels: [List<F32>]) -> AudioBuffer {
  buffer = context.create_buffer(channels.size, channels[0].size, context.sample_rate)
  for i, channel in channels { buffer.copy_to_channel(channel, i) }
  buffer
}

var belfry: Belfry? = none
var sounds = Map<(Voice, Int), AudioBuffer>()
var last_strike_time = 0s

pub data WebAudio {}

pub WebAudio is Speaker {
  fn wake(self, voice: Voice) -> Bool { prepare(voice) }
  fn strike(self, strike: Strike) { play(strike) }
}

fn prepare(voice: Voice) -> Bool {
  if @belfry is none and window.supports("AudioContext") { @belfry = build_belfry() }
  context = @belfry?.context else return false
  if context.state != :running { resume(context) }
  for bell in rounds.bells {
    if @sounds.has((voice, bell)) { continue }
    @sounds[(voice, bell)] = buffer_of(context, [tone.samples(voice, bell, context.sample_rate)])
  }

  true
}

fn play(strike: Strike) {
  Belfry { context, mixer } = @belfry else return
  sound = @sounds.get((strike.voice, strike.bell)) else panic("a voice is woken before it's struck")
  now = Duration.from_float_seconds(context.current_time) else panic("the audio clock is a time")
  time = strike_time(now, @last_strike_time, strike.gap) else return
  source = AudioBufferSourceNode(context, buffer: sound)

  // The bells hang from left to right, as they're drawn.
  panner = StereoPannerNode(context, pan: (F64(strike.bell) - 3.5) / 5.0)
  source.connect(GainNode(context, gain: strike.loudness)).connect(panner).connect(mixer)
  source.start(time.float_seconds())
  @last_strike_time = time
}

// If the browser refuses, the next `wake` asks again.
action resume(context: AudioContext) {
  overlap if running

  await context.resume() catch _ { return }
}

// A timer that's a little late or early doesn't disturb the beat, and one that's very late restarts
// it.
expect strike_time(10.22s, 10s, 250ms) == 10.25s
expect strike_time(10.15s, 10s, 250ms) == 10.25s
expect strike_time(11s, 10s, 250ms) == 11s + head_start
expect strike_time(10.1s, 10s, none) == 10.1s + head_start

// Sound that has fallen behind catches up a little at a time.
expect strike_time(10s, 10.07s, 250ms) == 10.295s
expect strike_time(10s, 10.9s, 250ms) is none
