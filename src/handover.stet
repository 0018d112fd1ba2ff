// Keeps the ten minutes and the rate limits from one run to the next. Only one run goes at a time,
// and it leaves a note of when the next may begin.
import io
import json { Json }
import settings
import time
import ./controller { Controller, late_write_allowance }
import ./gateway
import ./plan { Plan }
import ./ramp

pub type Handover {
  lock: io.Lock,
  path: Path,                               // of the note
  pub readonly quiet_until: MonotonicTime,  // nothing may be sent before this
}

// `until` is none while the run lasts, and so stays none if it's killed, perhaps in the middle of a
// write. A wait of `longest` is always enough, even then or if the clock has been set back.
data Note { until: Moment? = none, longest: time.Seconds }

Note is Json { is_saved = true }

pub type AlreadyRunning {}

AlreadyRunning is Shown {
  fn text(self) -> LogLine { "another rollout is running" }
}

fn state_folder() -> Path {
  settings.path("XDG_STATE_HOME/rollout")
    else settings.path("HOME/.local/state/rollout")
    else fail settings.invalid("HOME", "it isn't set")
}

// Keeps other runs out until the result is dropped.
pub fn take_over(planned: Plan) -> Handover {
  folder = state_folder()
  io.make_private_folders(folder)
  lock = io.lock("{folder}/", 0s) catch io.Error { reason: :busy, .. } { fail AlreadyRunning {} }

  path: Path = "{folder}/quiet-until"
  left = io.read(path) catch io.Error { reason: :missing, .. } {
    return Handover { lock, path, quiet_until: Clock.monotonic() }
  }

  wait = time_to_wait(left, Clock.now(), planned)
  Handover { lock, path, quiet_until: Clock.monotonic() + wait }
}

// The note may be from a run of another plan, whose gateways have longer windows than this one's.
fn time_to_wait(left: [u8], now: Moment, planned: Plan) -> Duration {
  note = json.decode<Note>(left) catch _ { return longest_wait(planned) }
  longest = max(note.longest, longest_wait(planned))
  until = note.until else return longest
  (until - now).clamp(0s, longest)
}

// A wait that's enough after any run of this plan, however it ended.
fn longest_wait(planned: Plan) -> Duration {
  max(ramp.min_interval + late_write_allowance, window_clearance(planned))
}

// How long it takes for a request that was just sent to stop counting at any gateway.
fn window_clearance(planned: Plan) -> Duration {
  gateway.timeout + (planned.gateways.map(each => each.window_seconds).max() else 0s)
}

// Call this before the first request.
pub fn Handover.mark_running(self, planned: Plan) {
  @leave(Note { longest: longest_wait(planned) })
}

// Call this after the last request.
pub fn Handover.mark_finished(self, planned: Plan, controllers: [Controller]) {
  now = Clock.monotonic()
  var wait = window_clearance(planned)
  for controller in controllers { wait = max(wait, controller.writable_at - now) }

  @leave(Note { until: Clock.now() + wait, longest: longest_wait(planned) })
}

fn Handover.leave(self, note: Note) { io.save(@path, json.encode(note)) }
