// Fake gateways and their controllers. At each request, they check that the gateway has had the
// wait that it asked for. At each write, they check the 2 K, the ten minutes, the limits and the
// resolution.
import json
import server/scenarios { Checkpoint, FakeResponse, PeerRequest, Peers }
import /src/ramp { Celsius }

pub type Habit =
  | obeys
  | unknown_to_gateway
  | ignores_writes(status: Int)
  | takes_every_third_write
  | keeps_single_precision
  | reads_as(Text)
  | refuses_writes
  | throttles_writes(retry_after: Duration?)
  | hangs_on_writes
  | fails_after_writes
  | queues_writes(Duration)  // Its gateway answers 202, and passes the write on this much later.

// What the plan says of a substation.
pub data Goal { min: Celsius, max: Celsius, target: Celsius, resolution: ramp.Degrees? }

// An old reading, which a cache gives in place of the controller's.
pub data Cache { setpoint: Celsius, obeys_no_cache: Bool }

pub data FakeController {
  setpoint: Celsius,
  habit: Habit,
  goal: Goal,
  writes: List<Moment> = [],  // when each reaches it
  queued: Celsius? = none,
  cache: Cache? = none,
}

pub fn FakeController.reading(self) -> Text {
  exact = @setpoint.text()
  match @habit {
    :reads_as(number) => number
    :keeps_single_precision => "{F64(exact.to_f32() else panic("a setpoint is a number"))}"
    else => exact
  }
}

pub shared data Network {
  controllers: Map<Text, FakeController> = Map(),
  next_retry_after: Map<Text, (Duration, Int)> = Map(),  // with its status, by gateway
  retry_after_ends: Map<Text, MonotonicTime> = Map(),
  set_back: Duration = 0s,  // how far the tool's clock is behind the gateways'
}

fn Network.ask_to_wait(edit self, gateway: Str, period: Duration, status: Int) -> FakeResponse {
  @retry_after_ends[gateway] = Clock.monotonic() + min(period, 24h)
  FakeResponse { status, headers: [("retry-after", "{period.seconds()}")] }
}

pub Network is Peers {
  fn respond(edit self, request: PeerRequest) -> FakeResponse {
    [method, "controllers", id, "setpoint"] = request.route else panic("unknown route")
    if @retry_after_ends.get(request.peer) is some(until) { expect Clock.monotonic() >= until }
    if @next_retry_after.swap_remove(request.peer) is some((period, status)) {
      return @ask_to_wait(request.peer, period, status)
    }

    edit found = @controllers.get(id) else panic("not installed")
    if found.habit is :unknown_to_gateway { return FakeResponse { status: 404 } }
    if found.habit is :fails_after_writes and not found.writes.is_empty() {
      return FakeResponse { status: 500 }
    }

    now = request.at + @set_back
    if found.queued is some(queued) and found.writes.all(at => at <= now) {
      (found.setpoint, found.queued) = (queued, none)
    }

    if method == "GET" {
      if found.cache is some(cache)
          and not (cache.obeys_no_cache and request.header("cache-control") == "no-cache") {
        return FakeResponse { headers: [("age", "599")], body: "\{\"setpoint\": {cache.setpoint}}" }
      }

      return FakeResponse { body: "\{\"setpoint\": {found.reading()}}" }
    }

    setpoint = json.parse(request.body).at("setpoint").decode<Celsius>() catch e { panic("{e}") }
    expect (setpoint - found.setpoint).abs() <= 2
    expect found.goal.min <= setpoint <= found.goal.max
    if found.goal.resolution is some(kelvin) { expect setpoint.units % kelvin.units == 0 }
    if found.writes.last() is some(last) { expect now - last >= 10m }
    if found.habit is :throttles_writes(retry_after) {
      period = retry_after else return FakeResponse { status: 429 }
      return @ask_to_wait(request.peer, period, 429)
    }

    if found.habit is :queues_writes(delay) {
      found.writes.push(now + delay)
      found.queued = setpoint
      return FakeResponse { status: 202 }
    }

    found.writes.push(now)
    if found.habit is :obeys | :fails_after_writes | :keeps_single_precision {
      found.setpoint = setpoint
    }

    if found.habit is :takes_every_third_write and found.writes.size % 3 == 0 {
      found.setpoint = setpoint
    }

    if found.habit is :ignores_writes(status) { return FakeResponse { status } }
    if found.habit is :hangs_on_writes { return FakeResponse { delay_ms: 60_000 } }
    FakeResponse { status: if found.habit is :refuses_writes { 403 } else { 204 } }
  }
}

with scenarios, Peers = Network {}

// ## Setting them up

// Puts a controller at `setpoint`. Its target, limits and resolution are what a plan will give it.
pub fn install(
  id: Str,
  setpoint: Celsius,
  habit: Habit = :obeys,
  target: Celsius = 65,
  min: Celsius = 55,
  max: Celsius = 90,
  resolution: ramp.Degrees? = none,
) {
  Peers.controllers[id] = FakeController {
    setpoint,
    habit,
    goal: Goal { min, max, target, resolution },
  }
}

pub fn installed(id: Str) -> FakeController {
  Peers.controllers.get(id) else panic("not installed")
}

// Has a gateway answer its next request with this status and Retry-After.
pub fn give_retry_after(gateway: Str, period: Duration, status: Int = 503) {
  Peers.next_retry_after[gateway] = (period, status)
}

// ## What they were sent

// The setpoints that a controller has been sent, as in "74 72.5".
pub fn sent_to(since: Checkpoint, id: Str) -> Text {
  since.outgoing_calls("PUT /controllers/{id}")
    .map(call => call.body.cut(':').1?.trim_suffix("}").to_float() else panic("no setpoint"))
    .map(setpoint => "{setpoint}")
    .join(" ")
}

pub fn methods_sent(since: Checkpoint) -> Text {
  since.outgoing_calls("").map(call => call.text.first_bytes(3)).join(" ")
}

// When a gateway got each of its requests, by a clock that's never set.
pub fn request_times(since: Checkpoint, gateway: Str) -> List<Duration> {
  since.outgoing_calls("").filter(call => call.peer == gateway).map(call => 1ms * call.at)
}
