// Measuring time, and waiting on the monotonic clock. A proof knows nothing of how long a wait
// lasts, so the rules about time all rest on readings of the clocks.
import clock
import tasks
import unix { Process }

// What each of the machine's clocks says at one time.
pub data Instant {
  monotonic: MonotonicTime,  // stands still while the machine is asleep
  since_boot: Duration,      // counts sleep, and can't be set
  wall: Moment,              // can be set, but may be alone in noticing that a VM was paused
}

pub fn now() -> Instant {
  claim Clock.monotonic() returned result.monotonic and Clock.now() returned result.wall
  claim any Process.read_clock(which) returned nanos {
    which is :since_boot and result.since_boot == 1us * (nanos / 1000)
  }

  since_boot = 1us * (Process.read_clock(:since_boot) / 1000)
  Instant { monotonic: Clock.monotonic(), since_boot, wall: Clock.now() }
}

// The time that has passed, including sleep, whatever has been done to the wall clock.
pub fn Instant.since(self, earlier: Instant) -> Duration {
  max(@monotonic - earlier.monotonic, @since_boot - earlier.since_boot)
}

// The most time that any of the clocks says has passed.
pub fn Instant.longest_since(self, earlier: Instant) -> Duration {
  max(@since(earlier), @wall - earlier.wall)
}

// Returns false if the task is canceled, or reaches its deadline, first.
pub fn sleep_until(until: MonotonicTime) -> Bool {
  claim if result { has_reached(until) }

  loop {
    if tasks.sleep(until - Clock.monotonic()) is not :woke { return false }
    if Clock.monotonic() >= until { return true }
  }
}

pub spec fn has_reached(time: MonotonicTime) -> Bool {
  any Clock.monotonic() returned reading { reading >= time }
}

// Whether the wall clock has been seen at this time or later.
pub spec fn has_shown(time: Moment) -> Bool {
  clock.sleep_until(time) returned :woke or any Clock.now() returned wall { wall >= time }
}

// Whether two readings of the clock are at least this far apart.
pub spec fn has_passed(period: Duration) -> Bool {
  any Clock.monotonic() returned start { has_reached(start + period) }
}
