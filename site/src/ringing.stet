// Ringing the plait, and the settings for how it sounds.
import widgets/toasts
import ./design { Design }
import ./row { Bell, bell_count }
import ./score { Blow }
import ./speaker { Speaker, Strike }
import ./studio
import ./tone { Voice }

pub type Pace = Int where 20 <= it <= 70

pub var voice = Voice.tower
pub var rows_a_minute: Pace = 40
pub var brings_out_own_bell = true
pub var rings_new_lines = true

// How often each bell has been struck, which tells it which way to swing.
pub var strike_counts = [0; 6]

var being_rung = Design {}
var last_blow: Blow? = none

// Whether the window scrolls to keep up with the bells.
var is_following = false

pub live is_ringing = ring.running
pub live blow = if @is_ringing { @last_blow } else { none }
pub live can_ring = not studio.current.drawing.is_empty()

// Two rows take thirteen beats, counting the rest that follows them.
live beat = 2m / (@rows_a_minute * (2 * bell_count + 1))

pub fn set_voice(chosen: Voice) {
  @voice = chosen
  _ = Speaker.wake(chosen)
}

pub fn set_pace(pace: Pace) { @rows_a_minute = pace }

pub fn set_brings_out_own_bell(is_on: Bool) { @brings_out_own_bell = is_on }

pub fn set_rings_new_lines(is_on: Bool) { @rings_new_lines = is_on }

pub fn stop() { ring.stop() }

pub fn start_or_stop() {
  if @is_ringing { return stop() }
  if not @can_ring { return }
  if not Speaker.wake(@voice) {
    toasts.show("This browser can’t make sound, so the bells are silent.")
  }

  @is_following = true
  ring(0s)
}

// The pause lets the other five be woven in first.
pub fn ring_new_line(should_follow: Bool = true) {
  if not @rings_new_lines or not studio.current.has_steps() { return }
  _ = Speaker.wake(@voice)
  @is_following = should_follow
  ring(700ms)
}

// Sounds one bell by itself, unless that would spoil a performance.
pub fn toll(bell: Bell) {
  if @is_ringing { return }
  _ = Speaker.wake(@voice)
  sound(Strike { bell, voice: @voice, loudness: 1.0 })
}

fn sound(strike: Strike) {
  Speaker.strike(strike)
  @strike_counts[strike.bell - 1] += 1
}

fn loudness_of(bell: Bell) -> F64 {
  if not @brings_out_own_bell { return 0.7 }
  if bell == studio.bell { 1.0 } else { 0.45 }
}

action ring(pause: Duration) {
  restart if running

  @being_rung = studio.current
  @last_blow = none
  var due = Clock.monotonic() + pause, gap: Duration? = none
  for next in score.blows(studio.plait) {
    await sleep(due - Clock.monotonic())
    sound(Strike { bell: next.bell, voice: @voice, loudness: loudness_of(next.bell), gap })
    @last_blow = next

    // Timing from when a blow was due keeps small delays from adding up. After a long one, the
    // bells carry on from now, and don't rush to catch up.
    if Clock.monotonic() - due > @beat { due = Clock.monotonic() }
    rest = @beat * next.beats_until_next()
    (due, gap) = (due + rest, rest)
  }

  await sleep(@beat)
}

// What's heard has to be what's shown, so any change to the design ends the ringing. This can't
// wait for the next blow, since the change may have been undone by then.
task stop_at_a_change {
  run while @is_ringing and @being_rung != studio.draft

  stop()
}

// `ring` can't do this itself, since an action's scrolling is ignored once the button that started
// it has gone, as the one in a phone's settings does.
task follow_the_bells {
  run while @is_following and @being_rung == studio.draft and @blow?.row is some(row)

  Window.scroll_into_view("row-{row}")
}

pub fn follow_again() { @is_following = true }

// Someone who scrolls, or reaches for a setting, mustn't be dragged back to the bells.
pub fn stop_following() { @is_following = false }

task stop_following_at_a_pointer {
  run while @is_following

  await Window.wait_for(["wheel", "pointerdown"])
  stop_following()
}
