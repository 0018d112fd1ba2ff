import client
import fake_net
import tasks
import test_peers { with_peers }
import ./plan

with fake_net, Http = client.new_pool(quiet: true)

fn reply(status: Int, headers: Str = "", body: Str = "") -> List<test_peers.Step> {
  text = "HTTP/1.1 {status} X\r\n{headers}content-length: {body.size}\r\n\r\n{body}"
  [test_peers.send(20, text)]
}

// Makes calls to a gateway that follows one script for each request. Returns the requests too.
fn against<R: Owned + Copy>(
  scripts: [List<test_peers.Step>],
  calls: concurrent fn(HttpGateway) -> R,
) -> (R, List<Text>) {
  north = HttpGateway { site: web.site("http://north:80/api"), window: 3s }
  var requests = List<Text>()
  outcome = with_peers(
    1m,
    [test_peers.Server { port: 80 }],
    [],
    (_, received) => {
      requests.push(test_peers.read_http_message(edit received) else return [])
      scripts[requests.size - 1]
    },
    () => calls(north),
  )

  (outcome.result else panic("the calls didn't end"), requests)
}

fn write_failure(script: List<test_peers.Step>) -> Failure {
  (answer, requests) = against([script], north => north.write("N1", 68))
  expect requests.size == 1
  :failed(failure) = answer else panic("the write was accepted")
  failure
}

test "a read asks for one controller's setpoint" {
  script = reply(200, body: `{"setpoint": 71.5, "mode": "auto"}`)
  (answer, requests) = against([script], north => north.read("N#1"))
  expect answer == :setpoint(71.5)
  expect requests[0].starts_with("GET /api/controllers/N%231/setpoint ")
}

test "a request names its controller in full, whatever the id" (id: plan.Id) {
  (_, requests) = against([reply(500), reply(500)], north => (north.read(id), north.write(id, 68)))
  expect requests.size == 2
  for request in requests {
    path = request.split(' ').get(1) else panic("no path")
    expect path.split('/').list() is ["", "api", "controllers", named, "setpoint"]
      and named.percent_decode() == id
  }
}

fn read_number(number: Str) -> Gateway.read {
  against([reply(200, body: "\{\"setpoint\": {number}}")], north => north.read("N1")).0
}

// These are the digits that decide a tie, or that a second rounding would carry.
type Digit = Int where it is 0 | 4 | 5 | 9

test "a reading is the nearest hundredth, however many digits it has and wherever its point is" (
  truncated: Celsius,
  further: List<Digit>,
) {
  sign = if truncated < 0 { "-" } else { "" }
  digits = "{truncated.units.abs()}{further.map(digit => "{digit}").join("")}"
  places = 2 + further.size
  padded = digits.pad_start(places + 1, '0')
  point = padded.size - places
  number = each("{padded[..point]}.{padded[point..]}", "0.{digits}E{digits.size - places}")

  away = if (further.first() else 0) < 5 { 0 } else if truncated < 0 { -1 } else { 1 }
  answer = read_number(sign + number)
  if Celsius.of(ramp.Degrees.units(truncated.units + away)) is some(nearest) {
    expect answer == :setpoint(nearest)
  } else {
    expect answer is :failed(Failure { kind: :in_doubt, .. })
  }
}

test "any setpoint that's kept in single precision reads as it was written" (written: Celsius) {
  kept = written.text().to_f32() else panic("a setpoint is a number")
  expect read_number("{F64(kept)}") == :setpoint(written)
}

test "an answer that isn't a temperature is no reading" {
  body = each("<html>", `{}`, `{"setpoint": null}`, `{"setpoint": 1e30}`, `{"setpoint": "70"}`)
  (answer, _) = against([reply(200, body: body)], north => north.read("N1"))
  expect answer is :failed(Failure { kind: :in_doubt, .. })
}

table Header   | line: Str                   | says_old: Bool {
  new          | "age: 0"                    | false
  padded       | "Age:  00 "                 | false
  new_twice    | "age: 0, 0"                 | false
  cacheable    | "cache-control: max-age=60" | false
  other_name   | "x-age: 599"                | false
  one_second   | "age: 1"                    | true
  ten_minutes  | "AGE: 599"                  | true
  new_then_old | "age: 0, 599"               | true
  huge         | "age: 18446744073709551616" | true
  negative     | "age: -1"                   | true
  fraction     | "age: 0.5"                  | true
  word         | "age: unknown"              | true
  blank        | "age:"                      | true
}

test "an answer is a reading just if none of its headers says that it's an old copy" (
  headers: [Header?; 3],
) {
  present = headers.filter_map(header => header)
  lines = present.map(header => "{header.line}\r\n").join("")
  script = reply(each(200, 203), lines, `{"setpoint": 74}`)
  (answer, requests) = against([script], north => north.read("N1"))
  if present.any(header => header.says_old) {
    expect answer == :failed(Failure { kind: :in_doubt, reason: "cached answer" })
  } else {
    expect answer == :setpoint(74)
  }

  expect requests[0].lower_ascii().contains("\r\ncache-control: no-cache\r\n")
}

test "an Age doesn't change the meaning of an error, or of a write's answer" {
  scripts = [503, 200].map(status => reply(status, "age: 599\r\n"))
  (answers, _) = against(scripts, north => (north.read("N1"), north.write("N1", 68)))
  expect answers == (:failed(Failure { kind: :in_doubt, reason: "status 503" }), :accepted)
}

test "a write sends the setpoint" {
  (answer, requests) = against([reply(each(200, 201, 204))], north => north.write("N1", 68.5))
  expect answer == :accepted
  expect requests[0].starts_with("PUT /api/controllers/N1/setpoint ")
  expect requests[0].ends_with(`{"setpoint":68.50}`)
}

test "a throttled write waits as long as it's told, or else for one window" {
  expect write_failure(reply(429, "retry-after: 7\r\n"))
    == Failure { kind: :undelivered, reason: "status 429", retry_after: 7s }
  expect write_failure(reply(429)).retry_after == 3s
}

test "Retry-After is obeyed after any other failure too" {
  expect write_failure(reply(each(403, 503), "retry-after: 7\r\n")).retry_after == 7s
}

// The start of an answer whose body never comes in full.
fn broken_reply(status: Int, headers: Str = "", body: Str = "") -> List<test_peers.Step> {
  text = "HTTP/1.1 {status} X\r\n{headers}content-length: 99\r\n\r\n{body}"
  action: test_peers.Action = each(:close, :reset, :wake)
  [test_peers.send(20, text), test_peers.Step { after_ms: 20, action }]
}

test "a 429 whose body breaks off is still obeyed" {
  script = broken_reply(429, "retry-after: 30\r\n")
  throttled = Failure { kind: :undelivered, reason: "status 429", retry_after: 30s }
  expect write_failure(script) == throttled
  expect against([script], north => north.read("N1")).0 == :failed(throttled)
}

test "a Retry-After is seen even if the run is stopped while the body is stalled" {
  head = test_peers.send(20, "HTTP/1.1 503 X\r\nretry-after: 1800\r\ncontent-length: 99\r\n\r\n")
  (answer, _) = against([[head]], north => {
    tasks.cancel_when(() => north.read("N1"), () => { _ = tasks.sleep(3s) })
  })

  expect answer is :failed(Failure { retry_after, .. }) and retry_after == 1800s
}

test "a 429 whose headers break off is followed by one window" {
  script = [test_peers.send(20, "HTTP/1.1 429 X\r\nretry-af"), test_peers.Step { action: :close }]
  expect write_failure(script).retry_after == 3s
}

test "a refusal whose body breaks off is still a refusal" {
  expect write_failure(broken_reply(403)).kind == :refused
}

test "a reading that breaks off is no reading" {
  (answer, _) = against([broken_reply(200, body: `{"setpoint": 7`)], north => north.read("N1"))
  expect answer is :failed(Failure { kind: :in_doubt, .. })
}

test "a reading whose body comes well after its headers is waited for" {
  head = test_peers.send(20, "HTTP/1.1 200 X\r\ncontent-length: 16\r\n\r\n")
  script = [head, test_peers.send(5000, `{"setpoint": 70}`)]
  expect against([script], north => north.read("N1")).0 == :setpoint(70)
}

test "a write that gets another 4xx is refused" {
  expect write_failure(reply(each(400, 403, 404, 409, 422))).kind == :refused
}

test "a write that's queued, or gets an error, a hang-up or no answer, may have happened" {
  hang_up: List<test_peers.Step> = [test_peers.Step { action: :close }]
  script = each(reply(202), reply(500), reply(503), reply(408), reply(307), hang_up, [])
  expect write_failure(script).kind == :in_doubt
}

test "a write to a gateway that's down isn't delivered" {
  down = HttpGateway { site: web.site("http://north:81"), window: 1s }
  (answer, _) = against([], _ => down.write("N1", 68))
  expect answer is :failed(Failure { kind: :undelivered, .. })
}

test "a read isn't repeated when a connection that was left open closes" {
  hang_up: List<test_peers.Step> = [test_peers.Step { action: :close }]
  (_, requests) = against(
    [reply(200, body: `{"setpoint": 70}`), hang_up],
    north => (north.read("N1"), north.read("N1")),
  )
  expect requests.size == 2
}
