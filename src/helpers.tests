// What the modules' own tests share. harness/ has the helpers for tests that run the whole program.
import ./controller { Controller, Pace }
import ./elapsed { Instant }
import ./gateway { Failure, FailureKind }
import ./ramp { Celsius, Goal }

pub const usual_goal = Goal { min: 55, max: 85, target: 65 }
pub const usual_pace = Pace { step: 2, interval: 10m, max_reading_age: 1m }

// A controller with the usual goal, which hasn't been read yet.
pub fn new_controller(id: Str, due: MonotonicTime, pace: Pace = usual_pace) -> Controller {
  Controller(id, usual_goal, pace, due)
}

pub fn failure(kind: FailureKind, retry_after: Duration = 0s) -> Failure {
  Failure { kind, reason: "trouble", retry_after }
}

// The clocks of a machine that never sleeps, and whose date is never set.
pub fn at(time: MonotonicTime) -> Instant {
  since_boot = time - MonotonicTime.distant_past()
  Instant { monotonic: time, since_boot, wall: Moment.epoch() + since_boot }
}

// Records a read that was answered at once.
pub fn read_at(edit controller: Controller, setpoint: Celsius, time: MonotonicTime) {
  controller.record_reading(setpoint, at(time), time)
}
