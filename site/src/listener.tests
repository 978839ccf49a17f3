// A stand-in for the speaker, for the page tests that listen to what's rung.
import ./speaker { Speaker, Strike }
import ./tone { Voice }

pub data Listener { has_sound: Bool = true }

pub Listener is Speaker {
  fn wake(self, _voice: Voice) -> Bool { @has_sound }
  fn strike(self, _strike: Strike) {}
}

// The real speaker can't sound a voice that it hasn't woken, so every test checks for that.
pub fn strikes() -> List<Strike> {
  struck = Speaker.strike.calls.map(call => call.args.strike)
  woken = Speaker.wake.calls.map(call => call.args.voice)
  expect struck.all(strike => woken.has(strike.voice))
  struck
}

pub fn heard() -> Text { strikes().map(strike => "{strike.bell}").join("") }
