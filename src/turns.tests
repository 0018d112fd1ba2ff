import ./helpers { at, failure, new_controller, read_at }

const now = MonotonicTime.distant_past() + 24h

// These are in the order that they should be served.
type Situation = throttled | lagging | ready_to_write | unread | silent | resting | refused

fn controller_in(situation: Situation) -> Controller {
  var made = new_controller("N1", now - 2h)
  match situation {
    :throttled => {
      read_at(edit made, 70, now)
      made.record_failed_write(68, failure(:undelivered), now)
    }
    :lagging | :silent | :resting => {
      written_at = if situation is :resting { now } else { now - 1h }
      read_at(edit made, 70, written_at)
      made.record_write(68, written_at)
      read_at(edit made, 70, written_at)
      if situation is :silent {
        for _ in 0..4 { made.record_failed_read(failure(:in_doubt), now - 1m) }
      }
    }
    :ready_to_write => read_at(edit made, 70, now)
    :unread => {}
    :refused => made.record_failed_read(failure(:refused), now)
  }

  made
}

test "retries go first, then steps under way, then whoever has waited longest" (
  situations: List<Situation>,
) {
  first = situations.min_by(situation => Int(situation)) else :refused
  expected = if first is :resting | :refused { none } else { situations.find(first) }
  expect pick(situations.map(situation => controller_in(situation)), at(now)) == expected
}

test "a stopped controller is never due" {
  expect next_due([controller_in(:refused)]) is none
  expect next_due([controller_in(:refused), controller_in(:resting)]) == now + 10m
}
