// The calls that a regional gateway answers, and what each answer means.
import json { Json }
import web { Http }
import ./elapsed
import ./ramp { Celsius }

pub const timeout = 10s

// One gateway. Each call sends it at most one request.
pub port Gateway {
  read(id: Str) within forever -> setpoint(Celsius) | failed(Failure)
  write(id: Str, setpoint: Celsius) within forever -> accepted | failed(Failure)
}

pub data Failure {
  kind: FailureKind,
  reason: Text,
  retry_after: Duration = 0s,  // how long the gateway should now be left alone
  was_canceled: Bool = false,  // the run was stopped while the request was under way
}

pub type FailureKind =
  | undelivered  // It didn't reach the controller, and may work next time.
  | in_doubt     // It may have reached the controller, or may yet.
  | refused      // It was turned down, and would be again.

// `window` is the period of the gateway's rate limit.
pub data HttpGateway { site: web.Site, window: Duration }

data Body is Json { setpoint: Celsius }

// A gateway may answer with any number of decimal places.
data Answer is Json { setpoint: json.Number }

pub HttpGateway is Gateway {
  fn read(self, id: Str) -> Gateway.read {
    claim Http.send.calls.size <= 1
    claim before HttpGateway.send(to, asked, method, _) {
      to == self and asked == id and method == "GET"
    }

    // Rule 8. A reading is what a successful answer says, rounded, and never an old copy.
    claim if result is :setpoint(setpoint) {
      any HttpGateway.send returned response {
        not is_old_copy(response.headers)
          and json.decode<Answer>(response.body) returns answer
          and ramp.round_to_celsius(answer.setpoint.source) == setpoint
      }
    }

    response = @send(id, "GET", :empty) catch failure { return :failed(failure) }
    if is_old_copy(response.headers) {
      return :failed(Failure { kind: :in_doubt, reason: "cached answer" })
    }

    answer = json.decode<Answer>(response.body) catch e { return unreadable("{e}") }
    setpoint = ramp.round_to_celsius(answer.setpoint.source)
      else return unreadable(`"setpoint": must be -273.15 to 1000`)
    :setpoint(setpoint)
  }

  fn write(self, id: Str, setpoint: Celsius) -> Gateway.write {
    claim Http.send.calls.size <= 1
    claim before HttpGateway.send(to, written, method, body) {
      to == self
        and written == id
        and method == "PUT"
        and body is :json(_)
        and json.spells(body.data(), Body { setpoint })
    }

    // Any other write counts toward the ten minutes.
    claim (result is :failed(Failure { kind: :undelivered, .. })) == was_throttled_or_not_sent()

    // It's only taken to be over, and unable to land later, if HTTP says that it was carried out or
    // turned down.
    claim if result is :accepted { was_answered(200, 201) or was_answered(204, 204) }
    claim if result is :failed(Failure { kind: :refused, .. }) {
      was_answered(400, 407) or was_answered(409, 499)
    }

    body = json.encode(Body { setpoint })
    response = @send(id, "PUT", :json(body)) catch failure { return :failed(failure) }
    if response.status is 200 | 201 | 204 { :accepted } else { :failed(@failure_for(response)) }
  }
}

// Whether there's any Age but 0. Each cache on the way may add one, or join them with commas.
fn is_old_copy(headers: web.Headers) -> Bool {
  headers.raw().any(((name, value)) => {
    name.equals_no_case_ascii("age") and value.split(',').any(age => age.trim().to_u64() != 0)
  })
}

fn unreadable(reason: Str) -> Gateway.read {
  :failed(Failure { kind: :in_doubt, reason: "unreadable answer: {reason}" })
}

spec fn was_throttled_or_not_sent() -> Bool {
  any web.Client.send(_, _, _) returned outcome {
    outcome is :not_sent(_) or (outcome is :response(response) and response.status == 429)
  }
}

spec fn was_answered(lowest: Int, highest: Int) -> Bool {
  any web.Client.send(_, _, _) returned :response(response) { lowest <= response.status <= highest }
}

fn HttpGateway.send(self, id: Str, method: Str, body: web.Body) -> web.Response fails Failure {
  claim before web.Client.send(client, _, request) {
    client.site == @site
      and request.method == method
      and request.body.data() == body.data()
      and request.max_redirects == 0
      and request.headers.has(("connection", "close"))
      and if method == "GET" { request.headers.has(("cache-control", "no-cache")) }
  }

  // Only a status shows that a request has arrived. Any other that was sent is given ten seconds to
  // get there before the call ends, unless the run ends first.
  claim before web.Client.send(client, _, request) {
    client.timeout == 10s and request.timeout is none
  }

  claim after web.Client.send(_, _, _) returned outcome {
    outcome.status() is not none
      or outcome is :not_sent(_) | :invalid(_) | :timed_out | :canceled(_)
      or elapsed.has_passed(10s)
      or elapsed.sleep_until returned false
  }

  claim if succeeds {
    200 <= result.status <= 299 and any web.Client.send(_, _, _) returned :response(response) {
      response.body == result.body and response.headers == result.headers
    }
  }

  // The HTTP client silently repeats a request whose pooled connection has closed. That repeat
  // would bypass the rate limit, so each request gets a connection of its own.
  var headers: List<(Str, Str)> = [("connection", "close")]
  if method == "GET" { headers.push(("cache-control", "no-cache")) }

  request = web.Request {
    method,
    body,
    headers,
    status_only: true,    // A status counts even if the rest breaks off,
    truncate_body: true,  // but the rest is waited for.
  }

  match web.Client { site: @site, timeout }.send("/controllers/{id}/setpoint", request) {
    :response(response) => if response.ok() { response } else { fail @failure_for(response) }
    :not_sent(cause) => fail Failure { kind: :undelivered, reason: "{cause}" }
    other => {
      // A relay may still pass it on, and the next request mustn't arrive alongside it.
      if other is :lost(_) { _ = elapsed.sleep_until(Clock.monotonic() + timeout) }
      fail Failure {
        kind: :in_doubt,
        reason: other.describe(),
        was_canceled: other is :canceled(_),
      }
    }
  }
}

fn HttpGateway.failure_for(self, response: web.Response) -> Failure {
  usual_wait = if response.status == 429 { @window } else { 0s }
  Failure {
    kind: kind_of_status(response.status),
    reason: "status {response.status}",
    retry_after: response.retry_after(Clock.now()) else usual_wait,
  }
}

table kind_of_status(status: u16) -> FailureKind {
  429       => :undelivered
  408       => :in_doubt
  400..=499 => :refused
  else      => :in_doubt
}
