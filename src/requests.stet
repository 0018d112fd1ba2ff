// The one request that a turn is used for. Nothing else calls a gateway.
part of rollout

// Makes a controller's next request, and records the answer. Returns the failure, if it failed.
fn serve(edit controller: Controller, now: Instant, end: Moment) -> Failure? {
  // One turn is one request, which is a write if one is ready.
  claim Gateway.read.calls.size + Gateway.write.calls.size == 1
  claim before Gateway.read(_) { (old controller).next_request(now) is :read }

  // A failure is passed on as the gateway gave it.
  claim every Gateway.read(_) returned answer {
    if answer is :failed(failure) { result == failure }
  }

  claim every Gateway.write(_, _) returned answer {
    if answer is :failed(failure) { result == failure }
  }

  // A write that wasn't delivered counts as a retry from then on.
  claim if Gateway.write returned :failed(Failure { kind: :undelivered, .. }) {
    controller.is_retrying()
  }

  // One that may have been carried out is what its read-back is compared with.
  claim every Gateway.write(_, sent) returned answer {
    answer is :failed(Failure { kind: :undelivered | :refused, .. })
      or controller.unconfirmed == sent
  }

  // A write is within 2 K of the confirmed value, allowed by the limits and the resolution, and
  // neither early nor ahead of the last one's read-back.
  claim before Gateway.write(id, setpoint) {
    id == (old controller).id
      and (old controller).confirmed is some(reading)
      and -2 <= setpoint - reading.setpoint <= 2
      and (old controller).goal.allows(setpoint)
      and now.monotonic >= (old controller).writable_at
      and not (old controller).awaits_read_back
  }

  // Rule 8. That value is recent by every clock.
  claim before Gateway.write(_, _) {
    (old controller).confirmed is some(reading)
      and now.monotonic - reading.asked_at.monotonic <= (old controller).pace.max_reading_age
      and now.since_boot - reading.asked_at.since_boot <= (old controller).pace.max_reading_age
      and now.wall - reading.asked_at.wall <= (old controller).pace.max_reading_age
  }

  // A write is also the ramp's next step, which is proved to lead to the target.
  claim before Gateway.write(_, setpoint) {
    (old controller).confirmed is some(reading)
      and (old controller).goal.next_setpoint(reading.setpoint, (old controller).pace.step)
        == setpoint
  }

  // The confirmed value is always the latest reading, dated from before it was asked for, and only
  // a reading counts as a read-back.
  claim every Gateway.read(id) returned answer {
    id == controller.id
      and if answer is :setpoint(value) {
        controller.confirmed == Reading { setpoint: value, asked_at: now }
      }
  }

  claim if not any Gateway.read(_) returned answer { answer is :setpoint(_) } {
    controller.confirmed == (old controller).confirmed
      and (controller.awaits_read_back or not (old controller).awaits_read_back)
  }

  // A write that may have arrived holds back the next, for ten minutes or more from its answer.
  claim after Gateway.write(_, _) returned answer {
    answer is :failed(Failure { kind: :undelivered, .. })
      or ((controller.awaits_read_back or controller.stop is not none)
        and is_ahead_of_clock(controller.writable_at, rules.rest_after(answer)))
  }

  // Rule 9. Each write that may have arrived is counted, and only movement clears the count.
  claim before Gateway.write(_, _) { (old controller).writes_since_movement < 3 }
  claim counts_writes(controller, old controller) and has_counted_writes(controller)
  claim every other: Text { other == controller.id or is_left_alone(other) }

  // Rule 13. A first reading that the journal can't explain stops the controller.
  claim checks_first_reading(controller, old controller)
  claim every other: Text { other == controller.id or rules.first_reading(other) is none }

  // A hold is only replaced once it's over, and a stop is for good.
  claim if Gateway.write never called { controller.writable_at == (old controller).writable_at }
  claim controller.writable_at == (old controller).writable_at
    or now.monotonic >= (old controller).writable_at
  claim keeps_identity(controller, old controller)

  match controller.next_request(now) {
    :read => read_setpoint(edit controller, now)
    :write(setpoint) => write_setpoint(edit controller, setpoint, end)
  }
}

fn read_setpoint(edit controller: Controller, asked_at: Instant) -> Failure? {
  claim keeps_identity(controller, old controller)
  claim controller.writable_at == (old controller).writable_at

  failure = match Gateway.read(controller.id) {
    :setpoint(setpoint) => {
      controller.record_reading(setpoint, asked_at, Clock.monotonic())
      return none
    }
    :failed(cause) => cause
    :timed_out | :canceled | :malformed => no_answer()
  }

  // A read that the end of the run cut off says nothing about the controller.
  if not tasks.is_canceled() { controller.record_failed_read(failure, Clock.monotonic()) }
  failure
}

fn write_setpoint(edit controller: Controller, setpoint: Celsius, end: Moment) -> Failure? {
  claim keeps_identity(controller, old controller)
  claim controller.confirmed == (old controller).confirmed

  failure = match Gateway.write(controller.id, setpoint) {
    :accepted => {
      controller.record_write(setpoint, Clock.monotonic())
      return none
    }
    :failed(cause) => cause
    :timed_out | :canceled | :malformed => no_answer()
  }

  controller.record_failed_write(setpoint, ending.explain(failure, end), Clock.monotonic())
  failure
}

fn no_answer() -> Failure { Failure { kind: :in_doubt, reason: "no answer" } }
