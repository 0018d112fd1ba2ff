// Builds and writes the plan that a test runs.
import json
import server/scenarios { peer_address, write_file }
import /src/ramp { Degrees }
import ./gateways { installed }

// A JSON object. Its values are already spelled as JSON, so a test can put anything at all in one.
pub type Fields = Map<Text, Text>

// What a plan says of one gateway.
pub data Listing { fields: Fields, substations: List<Fields> }

pub const one_hour = schedule(60)
pub const two_hours = schedule(120)

pub fn write_plan(scheduled: Fields, listings: [Listing]) {
  listed = listings.map(each => {
    substations = each.substations.map(fields => object(fields).finish())
    object(each.fields).raw_list("substations", substations).finish()
  })

  plan = json.object().raw("schedule", object(scheduled).finish()).raw_list("gateways", listed)
  write_file("plan.json", plan.finish())
}

fn object(fields: Fields) -> json.Writer {
  var written = json.object()
  for name, value in fields { written = written.raw(name, value) }
  written
}

pub fn schedule(
  minutes: Int,
  start: Str? = none,
  step_kelvin: Degrees? = none,
  step_minutes: Int? = none,
) -> Fields {
  var fields = Fields()
  fields["duration_minutes"] = "{minutes}"
  if start is some(time) { fields["start"] = json.encode(time) }
  if step_kelvin is some(step) { fields["step_kelvin"] = ramp.show(step) }
  if step_minutes is some(interval) { fields["step_minutes"] = "{interval}" }
  fields
}

// Lists the fake gateway with this name. Each substation has the goal that it was installed with.
pub fn gateway(
  name: Str,
  ids: [Str],
  max_requests: Int = 2,
  window_seconds: Int? = none,
) -> Listing {
  var fields = Fields()
  fields["max_requests"] = "{max_requests}"
  if window_seconds is some(window) { fields["window_seconds"] = "{window}" }
  Listing { fields, substations: ids.map(id => substation(id)) }.at(peer_address(name))
}

// The usual network. Both gateways are listed, even if one has no substations.
pub fn two_gateways(north: [Str] = [], south: [Str] = []) -> List<Listing> {
  [gateway("north", north), gateway("south", south)]
}

// Returns the same listing under another URL.
pub fn Listing.at(take self, url: Str) -> Listing {
  @fields["url"] = json.encode(url)
  self
}

fn substation(id: Str) -> Fields {
  goal = installed(id).goal
  var fields = Fields()
  fields["id"] = json.encode(id)
  fields["min"] = "{goal.min}"
  fields["max"] = "{goal.max}"
  fields["target"] = "{goal.target}"
  if goal.resolution is some(kelvin) { fields["resolution"] = "{kelvin}" }
  fields
}
