import ./helpers { at, failure, new_controller, read_at, usual_goal, usual_pace }

const start = MonotonicTime.distant_past() + 1h

fn read_as(setpoint: Celsius) -> Controller {
  var controller = new_controller("N1", start)
  expect controller.next_request(at(start)) == :read
  read_at(edit controller, setpoint, start)
  controller
}

// A controller that was read as 70, and has accepted a write of 68.
fn written() -> Controller {
  var controller = read_as(70)
  expect controller.next_request(at(start)) == :write(68)
  controller.record_write(68, start)
  controller
}

test "a write is read back, and the next one follows a new reading ten minutes later" {
  var controller = written()
  expect controller.due == start and controller.next_request(at(start)) == :read

  read_at(edit controller, 68, start + 1s)
  expect controller.due == start + 10m and not controller.is_retrying()
  expect controller.next_request(at(start + 2s)) == :read
  expect controller.next_request(at(start + 10m)) == :read

  read_at(edit controller, 68, start + 10m)
  expect controller.next_request(at(start + 10m)) == :write(66)
}

test "a controller is on target only once that's been read" {
  var controller = read_as(66)
  controller.record_write(65, start)
  expect not controller.is_settled()
  read_at(edit controller, 65, start)
  expect controller.is_on_target() and controller.due == start + 10m
}

test "a controller that lags is retried from where it really is" {
  (reached, next): (Celsius, Celsius) = each((70, 68), (69, 67))
  var controller = written()
  read_at(edit controller, reached, start)
  expect controller.is_retrying() and controller.due == start + 10m
  read_at(edit controller, reached, start + 10m)
  expect controller.next_request(at(start + 10m)) == :write(next)
}

test "a write that shows up late is neither retried nor taken for drift" {
  var controller = written()
  read_at(edit controller, 70, start)
  if each(false, true) {
    controller.record_failed_write(68, failure(:undelivered), start + 10m)
  }

  read_at(edit controller, 68, start + 12m)
  expect not controller.is_retrying() and controller.stop is none
}

test "a reading that no write explains is drift" {
  var controller = written()
  read_at(edit controller, each(70.01, 67.99, 65), start)
  expect controller.stop == :drifted(68) and not controller.is_on_target()
}

test "going back after a write was confirmed is drift" {
  var controller = written()
  read_at(edit controller, 68, start)
  read_at(edit controller, 70, start + 10m)
  expect controller.stop == :drifted(68)
}

test "an undo's first reading has to be its target, or lie within its last line" {
  (from, to): (Celsius, Celsius) = each((72, 70), (70, 72))
  (first, is_explained): (Celsius, Bool) = each(
    (70, true),
    (71.5, true),
    (72, true),
    (76, true),
    (69.99, false),
    (72.01, false),
    (75.99, false),
    (76.01, false),
    (95, false),
  )
  goal = ramp.Goal { ..usual_goal, target: 76 }
  var controller = Controller("N1", goal, usual_pace, start, Entry { id: "N1", from, to })

  // A read that fails isn't a first reading.
  controller.record_failed_read(failure(:in_doubt), start)
  read_at(edit controller, first, start)
  expect controller.stop == if is_explained { none } else { some(Stop.drifted(to)) }
}

test "a controller far outside its limits is left alone" {
  expect read_as(each(87.01, 52.99)).stop == :out_of_range(:over_a_step_outside)
}

test "an undelivered write is retried at once three times, and then less often" {
  var controller = read_as(70)
  for delay in [0s, 0s, 0s, 1m, 1m, 1m, 10m, 10m] {
    controller.record_failed_write(68, failure(:undelivered), start)
    expect controller.due == start + delay and controller.is_retrying()
    expect controller.next_request(at(start)) == :write(68)
  }
}

test "a write in doubt is read back, and not retried for fifteen minutes" {
  var controller = read_as(70)
  controller.record_failed_write(68, failure(:in_doubt), start)
  expect controller.next_request(at(start + 1h)) == :read

  read_at(edit controller, 70, start)
  expect controller.is_retrying() and controller.due == start + 15m
}

test "a refusal stops a controller" {
  var writing = read_as(70), reading = read_as(70)
  writing.record_failed_write(68, failure(:refused), start)
  reading.record_failed_read(failure(:refused), start)
  expect writing.stop == :refused("trouble on writing 68")
  expect reading.stop == :refused("trouble on a read")
}

test "a reading is old if just the wall clock says so" {
  after_pause = Instant { ..at(start + 1s), wall: at(start + 2h).wall }
  expect read_as(70).next_request(after_pause) == :read
}

test "a third write with no effect has until the next is due, even if its read-back is fresh" {
  var controller = read_as(70)
  for minutes in [0, 10, 20] {
    controller.record_write(68, start + 1m * minutes)
    read_at(edit controller, 70, start + 1m * minutes + 590s)
  }

  expect controller.stop is none and controller.due == start + 30m
  expect controller.next_request(at(start + 30m)) == :read

  var moved = copy controller
  read_at(edit moved, 68, start + 30m)
  expect moved.stop is none and moved.next_request(at(start + 30m)) == :write(66)

  read_at(edit controller, 70, start + 30m)
  expect controller.stop == :refused("3 writes of 68 had no effect")
}
