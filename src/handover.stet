// Keeps the ten minutes and the rate limits from one run to the next. Only one run goes at a time,
// and it leaves a note of when the next may begin.
import io
import settings
import time
import ./controller { Controller, late_write_allowance }
import ./gateway
import ./plan { Plan }
import ./ramp

pub type Handover {
  lock: io.Lock,
  note: Path,
  pub readonly quiet_until: MonotonicTime,  // nothing may be sent before this
}

pub type AlreadyRunning {}

AlreadyRunning is Shown {
  fn text(self) -> LogLine { "another rollout is running" }
}

fn state_folder() -> Path {
  settings.path("XDG_STATE_HOME/rollout")
    else settings.path("HOME/.local/state/rollout")
    else fail settings.invalid("HOME", "it isn't set")
}

// Keeps other runs out until the result is dropped.
pub fn take_over(planned: Plan) -> Handover {
  folder = state_folder()
  io.make_private_folders(folder)
  lock = io.lock("{folder}/", 0s) catch io.Error { reason: :busy, .. } { fail AlreadyRunning {} }

  note: Path = "{folder}/quiet-until"
  left = io.read(note) catch io.Error { reason: :missing, .. } {
    return Handover { lock, note, quiet_until: Clock.monotonic() }
  }

  wait = time_to_wait(left, Clock.now(), window_clearance(planned))
  Handover { lock, note, quiet_until: Clock.monotonic() + wait }
}

// If the note holds no time, its run was killed, perhaps in the middle of a write. No run needs a
// longer wait than that one, even if the clock has been set back.
fn time_to_wait(note: [u8], now: Moment, clearance: Duration) -> Duration {
  longest = max(ramp.min_interval + late_write_allowance, clearance)
  until = time.parse(note) else return longest
  (until - now).clamp(0s, longest)
}

// How long it takes for a request that was just sent to stop counting at any gateway.
fn window_clearance(planned: Plan) -> Duration {
  gateway.timeout + (planned.gateways.map(each => each.window_seconds).max() else 0s)
}

// Call this before the first request.
pub fn Handover.mark_running(self) { io.save(@note, "running") }

// Call this after the last request.
pub fn Handover.mark_finished(self, planned: Plan, controllers: [Controller]) {
  now = Clock.monotonic()
  var wait = window_clearance(planned)
  for controller in controllers { wait = max(wait, controller.writable_at - now) }

  // The note is cut to whole milliseconds, so this rounds it up.
  io.save(@note, time.format(Clock.now() + wait + 1ms))
}
