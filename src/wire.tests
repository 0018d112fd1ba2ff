// These tests run a rollout against scripted gateways on simulated sockets, and look at the order
// and timing of the requests that arrive.
import client
import fake_net
import format
import json
import system { FakeDisk }
import test_peers { with_peers }
import unix { FakeProcess, Process }
import ./controller { Controller }
import ./helpers { usual_goal }
import ./journal { Journal, Keeper }
import ./plan { Plan }
import ./ramp { Celsius }
import ./retry_after { RetryAfter }
import ./rollout

with fake_net, Http = client.new_pool(quiet: true), Process = FakeProcess.new()
with Fs, Disk, FileInfo, FileControl = FakeDisk.new()
with Journal = Keeper.without_file()

// A request as a gateway received it. `setpoint` is none for a read.
data Arrival { at_ms: Int, port: Int, id: Text, setpoint: Celsius? }

// A write is only carried out if its status is 200. A read reports `drift` too much.
data Reply {
  status: Int = 200,
  after_ms: Int = 20,
  retry_after: Int? = none,
  drift: Celsius = 0,
  held_ms: Int? = none,  // a relay hangs up at once, and passes the request on after this long
}

// Each controller is named for its port and its position, and is to go from 70 to 66.
fn planned_gateway(port: Int, count: Int, max_requests: Int, window: Duration) -> plan.Gateway {
  goal = format.Flat(ramp.Goal { ..usual_goal, target: 66 })
  plan.Gateway {
    url: if port == 80 { "http://north:80" } else { "http://south:81" },
    max_requests,
    window_seconds: window,
    substations: List.filled_by(count, i => plan.Substation { id: "{port}-{i}", goal }),
  }
}

fn parse_request(event: test_peers.PeerEvent, request: Str) -> Arrival {
  id = request.split('/').get(2) else panic("no id in the path")
  body = request.cut_text("\r\n\r\n").1 else panic("no end of headers")
  setpoint = json.try_decode<Map<Text, Celsius>>(body)?.get("setpoint")
  Arrival { at_ms: event.at_ms, port: event.port, id, setpoint }
}

// `script` is given each request and those that came before it, and chooses the reply.
fn run_against(
  gateways: [plan.Gateway],
  script: fn(Arrival, [Arrival]) -> Reply,
) -> (List<Controller>, List<Arrival>) {
  planned = Plan { schedule: plan.Schedule { duration_minutes: 120 }, gateways }
  retry_afters = gateways.map(each => RetryAfter(".", each)) catch e { panic("{e}") }
  servers = [test_peers.Server { port: 80 }, test_peers.Server { port: 81 }]
  var arrivals = List<Arrival>(), setpoints = Map<Text, Celsius>()
  outcome = with_peers(
    3h,
    servers,
    [],
    (event, received) => {
      arrival = parse_request(event, test_peers.read_http_message(edit received) else return [])
      reply = script(arrival, arrivals)
      arrivals.push(Arrival { ..arrival, at_ms: arrival.at_ms + (reply.held_ms else 0) })

      edit held = setpoints.get_or_insert(arrival.id, 70)
      if arrival.setpoint is some(written) and reply.status == 200 { held = written }
      if reply.held_ms is not none { return [test_peers.Step { action: :reset }] }

      body = "\{\"setpoint\": {held + reply.drift}}"
      header = reply.retry_after.map(seconds => "retry-after: {seconds}\r\n") else ""
      text = "HTTP/1.1 {reply.status} X\r\n{header}content-length: {body.size}\r\n\r\n{body}"
      [test_peers.send(reply.after_ms, text), test_peers.Step { action: :close }]
    },
    () => rollout.run(planned, Map(), retry_afters, Clock.now() + 2h) catch e { panic("{e}") },
  )

  (outcome.result else panic("the rollout didn't end"), arrivals)
}

fn check_limit(arrivals: [Arrival], port: Int, max_requests: Int, window_ms: Int) {
  times = arrivals.filter(each => each.port == port).map(each => each.at_ms).sorted()
  for i in max_requests..times.size { expect times[i] - times[i - max_requests] > window_ms }

  // Nor do they come in bursts.
  for i in 1..times.size { expect times[i] - times[i - 1] >= window_ms / max_requests }
}

test "each gateway has its own limit, and is kept busy up to it" {
  gateways = [planned_gateway(80, 60, 3, 1s), planned_gateway(81, 20, 5, 10s)]
  (controllers, arrivals) = run_against(gateways, (_, _) => Reply {})
  expect controllers.all(each => each.is_on_target())
  check_limit(arrivals, 80, 3, 1000)
  check_limit(arrivals, 81, 5, 10_000)

  // The first step is 180 requests, which the limit allows in a minute.
  expect arrivals.count(each => each.port == 80 and each.at_ms < 75_000) == 180
}

test "a request that arrives after its connection broke doesn't take a gateway over its limit" {
  (_, arrivals) = run_against([planned_gateway(80, 10, 3, 1s)], (_, earlier) => {
    Reply { held_ms: if earlier.size == 1 { 2000 } else { none } }
  })

  check_limit(arrivals, 80, 3, 1000)
}

table Answer   | status: Int | after_ms: Int | held_ms: Int? {
  instant      | 200         | 0             | none
  slow         | 200         | 900           | none
  never        | 200         | 11_000        | none
  throttled    | 429         | 0             | none
  broken       | 500         | 5             | none
  forbidden    | 403         | 5             | none
  held_briefly | 200         | 0             | 400
  held_long    | 200         | 0             | 9900
}

fn reply_from(answers: [Answer], position: Int) -> Reply {
  answer = answers.get(position) else :instant
  Reply { status: answer.status, after_ms: answer.after_ms, held_ms: answer.held_ms }
}

test "no mix of answers takes a gateway over its limit" (answers: List<Answer>) {
  max_requests = each(1, 4)
  gateway = planned_gateway(80, 3, max_requests, 2s)
  (_, arrivals) = run_against([gateway], (_, earlier) => reply_from(answers, earlier.size))
  check_limit(arrivals, 80, max_requests, 2000)
}

type RequestsPerMinute = Int where 1 <= it <= 600
type WindowMinutes = Int where 1 <= it <= 60

// Otherwise a change that somebody made on site would be overwritten, by a jump of any size.
test "whatever the limit, a write follows a reading from the last minute and two turns" (
  rate: RequestsPerMinute,
  minutes: WindowMinutes,
  answers: List<Answer>,
) {
  gateway = planned_gateway(80, 3, rate * minutes, 1m * minutes)
  (_, arrivals) = run_against([gateway], (_, earlier) => reply_from(answers, earlier.size))

  // The slowest answer takes a second to come back.
  oldest_ms = 60_000 + 2 * 60_000 / rate + 1000
  var read_at_ms = Map<Text, Int>()
  for position, arrival in arrivals {
    answer = answers.get(position) else :instant
    if arrival.setpoint is not none {
      sent_at_ms = arrival.at_ms - (answer.held_ms else 0)
      expect read_at_ms.get(arrival.id) is some(at_ms) and sent_at_ms - at_ms <= oldest_ms
    } else if answer is :instant | :slow {
      read_at_ms[arrival.id] = arrival.at_ms
    }
  }
}

test "a throttled write is the next request, once the gateway's wait is over" {
  (controllers, arrivals) = run_against([planned_gateway(80, 10, 3, 1s)], (_, earlier) => {
    if earlier.size == 4 { Reply { status: 429, retry_after: 5 } } else { Reply {} }
  })

  expect controllers.all(each => each.is_on_target())
  for attempt in arrivals[4..6] { expect attempt.id == "80-1" and attempt.setpoint == 68 }
  expect 5000 <= arrivals[5].at_ms - arrivals[4].at_ms < 5200
}

test "a 429 that names no wait is followed by that gateway's whole window" {
  (_, arrivals) = run_against([planned_gateway(80, 1, 30, 20s)], (_, earlier) => {
    Reply { status: if earlier.size == 1 { 429 } else { 200 } }
  })

  expect 20_000 <= arrivals[2].at_ms - arrivals[1].at_ms < 20_200
}

test "a gateway that takes one request in five minutes still gets its writes" {
  (controllers, arrivals) = run_against([planned_gateway(80, 2, 1, 5m)], (_, _) => Reply {})
  expect controllers.all(each => each.is_on_target())
  check_limit(arrivals, 80, 1, 300_000)
}

test "a dozen retries all go ahead of first attempts that have waited longer" {
  // The first writes to 80-4 and later fail. The gateway then asks for a wait that outlasts every
  // controller's interval, so that they all want its next turn.
  (controllers, arrivals) = run_against([planned_gateway(80, 16, 3, 1s)], (arrival, earlier) => {
    if earlier.size == 48 { return Reply { status: 429, retry_after: 1200 } }
    fails_now = arrival.setpoint is not none and 12 <= earlier.size < 48
    Reply { status: if fails_now { 500 } else { 200 } }
  })

  expect controllers.all(each => each.is_on_target())
  writes = arrivals[49..].filter(each => each.setpoint is not none).map(each => each.id)
  expect writes[..12] == List.filled_by(12, i => "80-{i + 4}")
}

test "a setpoint that drifts during a long wait is noticed before the retry" {
  (controllers, arrivals) = run_against([planned_gateway(80, 1, 3, 1s)], (_, earlier) => {
    match earlier.size {
      0 => Reply {}
      1 => Reply { status: 429, retry_after: 300 }
      else => Reply { drift: 6 }
    }
  })

  expect arrivals.map(each => each.setpoint) == [none, 68, none]
  expect controllers[0].stop == :drifted(70)
}

test "a setpoint that drifts between steps is noticed at a gateway with a long window" {
  (controllers, arrivals) = run_against([planned_gateway(80, 1, 1800, 10m)], (_, earlier) => {
    Reply { drift: if earlier.size < 3 { 0 } else { 12 } }
  })

  expect arrivals.map(each => each.setpoint) == [none, 68, none, none]
  expect controllers[0].stop == :drifted(68)
}

test "controllers that refuse, hang or are always throttled don't hold up the rest" {
  (controllers, _) = run_against([planned_gateway(80, 12, 3, 1s)], (arrival, _) => {
    is_write = arrival.setpoint is not none
    match arrival.id {
      "80-0" if is_write => Reply { status: 409 }
      "80-1" | "80-2" if is_write => Reply { status: 429 }
      "80-3" | "80-4" => Reply { after_ms: 11_000 }
      else => Reply {}
    }
  })

  expect controllers[0].stop == :refused("status 409 on writing 68")
  expect controllers[1..5].all(each => not each.is_settled())
  expect controllers[5..].all(each => each.is_on_target())
}
