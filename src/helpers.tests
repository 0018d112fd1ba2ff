import ./controller { Controller }
import ./elapsed { Instant }
import ./ramp { Celsius }

// The clocks of a machine that never sleeps, and whose date is never set.
pub fn at(time: MonotonicTime) -> Instant {
  since_boot = time - MonotonicTime.distant_past()
  Instant { monotonic: time, since_boot, wall: Moment.epoch() + since_boot }
}

// Records a read that was answered at once.
pub fn read_at(edit controller: Controller, setpoint: Celsius, time: MonotonicTime) {
  controller.record_reading(setpoint, at(time), time)
}
