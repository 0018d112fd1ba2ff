// Keeps a gateway's Retry-After from one run to the next. Each gateway has a note of its own, so
// its task can save it without regard to the others, and runs of other plans leave it alone.
import codec
import io
import json { Json }
import sha256
import system
import time
import ./address
import ./elapsed { Instant }
import ./plan

// The HTTP client cuts a longer Retry-After down to this.
const longest_retry_after = 24h

// The clocks aren't read at quite the same instant, so without this each run that passed a wait on
// could take a little off it.
const margin = 100ms

// A wait of `longest` is always enough, even if the clock has been set back.
data GatewayNote { until: Moment, longest: time.Seconds }

GatewayNote is Json { is_saved = true }

data Asked { period: Duration, at: Instant }

// How long one gateway is to be left alone.
pub type RetryAfter {
  url: system.Setting,
  path: Path,            // of the note
  asked: Asked? = none,  // none if there's no note
}

pub fn RetryAfter.new(folder: Path, listed: plan.Gateway) -> RetryAfter {
  // An address can be too long for a file's name.
  name = codec.hex(sha256.sha256(address.normalized(listed.site())))
  RetryAfter { url: listed.url, path: "{folder}/retry-after-{name}" }
}

// Call this with the lock on `folder` held.
pub fn RetryAfter.load(folder: Path, listed: plan.Gateway) -> RetryAfter {
  // Only a note that's missing asks for no wait.
  claim if succeeds {
    io.read returned _ or io.read failed io.Error { reason: :missing, .. }
  }

  claim if succeeds {
    after io.read(path, _) returned saved {
      path == result.path
        and result.asked is some(asked)
        and asked.period == wait_left_in(saved, asked.at.wall)
        and elapsed.now() returned asked.at
    }
  }

  blank = RetryAfter(folder, listed)
  saved = io.read(blank.path) catch io.Error { reason: :missing, .. } { return blank }
  now = elapsed.now()
  RetryAfter { ..blank, asked: Asked { period: wait_left_in(saved, now.wall), at: now } }
}

fn wait_left_in(saved: [u8], now: Moment) -> Duration {
  // It lasts until the note's time, but never for longer than was asked.
  claim every note: GatewayNote {
    if json.spells(saved, note) {
      result <= note.longest and (result == note.longest or now + result >= note.until)
    }
  }

  note = json.decode<GatewayNote>(saved) catch _ { return longest_retry_after }
  min(note.until - now, note.longest)
}

// The wall clock plays no part, so setting it during a run doesn't change the wait.
fn RetryAfter.time_left(self, now: Instant) -> Duration {
  asked = @asked else return 0s
  asked.period - now.since(asked.at)
}

// Waits for what's left. Returns false if the run ends first.
pub fn RetryAfter.sit_out(self) -> Bool {
  claim if result {
    any elapsed.now() returned now {
      @time_left(now) <= 0s or elapsed.has_reached(now.monotonic + @time_left(now))
    }
  }

  now = elapsed.now()
  left = @time_left(now)
  if left <= 0s { return true }

  Log.line("{now.wall} the gateway {@url} asked to wait until {now.wall + left}")
  elapsed.sleep_until(now.monotonic + left)
}

// Call this as soon as the gateway has asked, since the run may be killed at any time.
pub fn RetryAfter.begin(edit self, period: Duration) {
  claim @path == old @path
  claim @asked is some(asked) and asked.period == period and elapsed.now() returned asked.at
  claim any RetryAfter.save(saved) returned _ { saved.path == @path and saved.asked == @asked }

  @asked = Asked { period, at: elapsed.now() }
  @save()
}

// Notes what's left of the wait. One that's over is removed, so that setting the clock back can't
// revive it. This works even if the run is being stopped.
pub fn RetryAfter.save(self) {
  claim @asked is none or io.save called or io.remove called
  claim before io.remove(path, _) {
    path == @path and any elapsed.now() returned now { @time_left(now) <= 0s }
  }

  claim before io.save(path, saved, is_durable) {
    path == @path and is_durable and any elapsed.now() returned now {
      left = @time_left(now)
      json.spells(saved, GatewayNote { until: now.wall + left + margin, longest: left })
    }
  }

  if @asked is none { return }
  now = elapsed.now()
  left = @time_left(now)
  note = GatewayNote { until: now.wall + left + margin, longest: left }
  as_cleanup(() => {
    if left > 0s { io.save(@path, json.encode(note)) } else { io.remove(@path) }
  }) catch e {
    Log.line("the next run won't know how long the gateway {@url} asked to wait: {e}")
  }
}
