// The calls that a regional gateway answers, and what each answer means.
import json { Json }
import web
import ./ramp { Celsius }

pub const timeout = 10s

// One gateway. Each call sends it at most one request.
pub port Gateway {
  read(id: Str) within forever -> setpoint(Celsius) | failed(Failure)
  write(id: Str, setpoint: Celsius) within forever -> accepted | failed(Failure)
}

// `retry_after` is how long the gateway should now be left alone.
pub data Failure { kind: FailureKind, reason: Text, retry_after: Duration = 0s }

pub type FailureKind =
  | undelivered  // It didn't reach the controller, and may work next time.
  | in_doubt     // It may have reached the controller, or may yet.
  | refused      // It was turned down, and would be again.

// `window` is the period of the gateway's rate limit.
pub data HttpGateway { site: web.Site, window: Duration }

data Body is Json { setpoint: Celsius }

pub HttpGateway is Gateway {
  fn read(self, id: Str) -> Gateway.read {
    response = @send(id, "GET", :empty) catch failure { return :failed(failure) }
    body = json.decode<Body>(response.body) catch e {
      return :failed(Failure { kind: :in_doubt, reason: "unreadable answer: {e}" })
    }

    :setpoint(body.setpoint)
  }

  fn write(self, id: Str, setpoint: Celsius) -> Gateway.write {
    body = json.encode(Body { setpoint })
    _ = @send(id, "PUT", :json(body)) catch failure { return :failed(failure) }
    :accepted
  }
}

fn HttpGateway.send(self, id: Str, method: Str, body: web.Body) -> web.Response fails Failure {
  // The HTTP client silently repeats a request whose pooled connection has closed. That repeat
  // would bypass the rate limit, so each request gets a connection of its own.
  request = web.Request { method, body, headers: [("connection", "close")] }

  match web.Client { site: @site, timeout }.send("/controllers/{id}/setpoint", request) {
    :response(response) => if response.ok() { response } else { fail @failure_for(response) }
    :not_sent(cause) => fail Failure { kind: :undelivered, reason: "{cause}" }
    other => fail Failure { kind: :in_doubt, reason: other.describe() }
  }
}

fn HttpGateway.failure_for(self, response: web.Response) -> Failure {
  usual_wait = if response.status == 429 { @window } else { 0s }
  Failure {
    kind: kind_of_status(response.status),
    reason: "status {response.status}",
    retry_after: response.retry_after(Clock.now()) else usual_wait,
  }
}

table kind_of_status(status: u16) -> FailureKind {
  429       => :undelivered
  408       => :in_doubt
  400..=499 => :refused
  else      => :in_doubt
}
