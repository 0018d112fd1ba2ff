// Keeps the ten minutes and the rate limits from one run to the next. Only one run goes at a time,
// and it leaves a note of when the next may begin.
import io
import json { Json }
import settings
import time
import ./controller { Controller, late_write_allowance }
import ./gateway
import ./plan { Plan }
import ./ramp

pub type Handover {
  lock: io.Lock,
  pub readonly folder: Path,                       // which the lock is on
  path: Path,                                      // of the note
  pub readonly last_run_clears_at: MonotonicTime,  // nothing may be sent before this
}

// `until` is none while the run lasts, and so stays none if it's killed, perhaps in the middle of a
// write. A wait of `longest` is always enough, even then or if the clock has been set back.
data RunNote { until: Moment? = none, longest: time.Seconds }

RunNote is Json { is_saved = true }

// Whether a note that's left at `written` asks the next run to wait for `period`.
spec fn RunNote.asks_for(self, period: Duration, written: Moment) -> Bool {
  period <= @longest and if @until is some(until) { written + period <= until }
}

// Whether a wait that begins at `now` lasts for every period that a note with these bytes asks for.
// Only the part that has passed by the wall clock is taken off.
spec fn honors(left: [u8], wait: Duration, now: Moment) -> Bool {
  every note: RunNote {
    every period: Duration {
      every written: Moment {
        if json.spells(left, note) and note.asks_for(period, written) {
          wait >= period or now + wait >= written + period
        }
      }
    }
  }
}

pub data AlreadyRunning {}

AlreadyRunning is Shown {
  fn text(self) -> LogLine { "another rollout is running" }
}

fn absolute(given: Path?) -> Path? {
  if given is some(path) and path.display().starts_with("/") { path } else { none }
}

fn state_folder() -> Path {
  absolute(settings.path("XDG_STATE_HOME/rollout"))
    else absolute(settings.path("HOME/.local/state/rollout"))
    else fail settings.invalid("HOME", "it isn't set to an absolute path")
}

// Keeps other runs out until the result is dropped.
pub fn take_over(planned: Plan) -> Handover {
  claim before io.read(_, _) { io.lock returned _ }

  // The lock and the notes don't depend on where the run was launched.
  claim if succeeds { result.folder.display().starts_with("/") }

  // Only a note that's missing asks for no wait.
  claim if succeeds {
    io.read returned _ or io.read failed io.Error { reason: :missing, .. }
  }

  claim if succeeds {
    after io.read(path, _) returned left {
      path == result.path
        and any Clock.now() returned wall {
          any Clock.monotonic() returned now {
            any wait: Duration {
              result.last_run_clears_at == now + wait and honors(left, wait, wall)
            }
          }
        }
    }
  }

  folder = state_folder()
  io.make_private_folders(folder)
  lock = io.lock("{folder}/", 0s) catch io.Error { reason: :busy, .. } { fail AlreadyRunning {} }

  // Earlier releases left their notes under this name.
  path: Path = "{folder}/quiet-until"
  left = io.read(path) catch io.Error { reason: :missing, .. } {
    return Handover { lock, folder, path, last_run_clears_at: Clock.monotonic() }
  }

  wait = wait_after_run(left, Clock.now(), planned)
  Handover { lock, folder, path, last_run_clears_at: Clock.monotonic() + wait }
}

// The note may be from a run of another plan, whose gateways have longer windows than this one's.
fn wait_after_run(left: [u8], now: Moment, planned: Plan) -> Duration {
  claim honors(left, result, now)

  note = json.decode<RunNote>(left) catch _ { return longest_wait(planned) }
  longest = max(note.longest, longest_wait(planned))
  until = note.until else return longest
  (until - now).clamp(0s, longest)
}

// A wait that's enough after any run of this plan, however it ended.
fn longest_wait(planned: Plan) -> Duration {
  max(ramp.min_interval + late_write_allowance, window_clearance(planned))
}

// How long it takes for a request that was just sent to stop counting at any gateway.
fn window_clearance(planned: Plan) -> Duration {
  gateway.timeout + (planned.gateways.map(each => each.window_seconds).max() else 0s)
}

// Call this before the first request.
pub fn Handover.mark_running(self, planned: Plan) {
  // Whenever this run is killed, the next waits for a write that lands five minutes late, and for
  // every gateway's window.
  claim if succeeds { Handover.leave returned _ }
  claim before Handover.leave(_, note) {
    note.until is none
      and note.longest >= 15m
      and every listed in planned.gateways { note.longest >= 10s + listed.window_seconds }
  }

  @leave(RunNote { longest: longest_wait(planned) })
}

// Call this after the last request.
pub fn Handover.mark_finished(self, planned: Plan, controllers: [Controller]) {
  // The next run waits for every gateway's window.
  claim before Handover.leave(_, note) {
    any Clock.now() returned wall {
      every listed in planned.gateways { note.asks_for(10s + listed.window_seconds, wall) }
    }
  }

  // It waits until every controller may be written to, or for 15 minutes if that's sooner.
  claim before Handover.leave(_, note) {
    any Clock.now() returned wall {
      any Clock.monotonic() returned now {
        every controller in controllers {
          note.asks_for(min(controller.writable_at - now, 15m), wall)
        }
      }
    }
  }

  now = Clock.monotonic()
  var wait = window_clearance(planned)
  for at, controller in controllers {
    invariant every earlier in controllers[..at] { wait >= earlier.writable_at - now }

    wait = max(wait, controller.writable_at - now)
  }

  @leave(RunNote { until: Clock.now() + wait, longest: longest_wait(planned) })
}

fn Handover.leave(self, note: RunNote) {
  claim if succeeds { io.save returned _ }
  claim before io.save(path, saved, is_durable) {
    path == @path and json.spells(saved, note) and is_durable
  }

  io.save(@path, json.encode(note))
}
