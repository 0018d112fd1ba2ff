// Writes the plan that a test runs.
import json
import server/scenarios { peer_address, write_file }
import ./gateways { Goal, installed }

pub const one_hour = `"duration_minutes": 60`
pub const two_hours = `"duration_minutes": 120`

// Writes plan.json, which gives each substation the goal that it was installed with.
pub fn write_plan(schedule: Str, north: [Str], south: [Str] = []) {
  write_plan_of(schedule, [gateway_json("north", north), gateway_json("south", south)])
}

pub fn write_plan_of(schedule: Str, gateways: [Text]) {
  write_file("plan.json", "\{\"schedule\": \{{schedule}}, \"gateways\": [{gateways.join(",")}]}")
}

pub fn gateway_json(name: Str, ids: [Str], window_seconds: Int = 1, max_requests: Int = 2) -> Text {
  substations = ids.map(id => {
    Goal { min, max, target, resolution } = installed(id).goal
    fields = json.object().put("id", id).put("min", min).put("max", max).put("target", target)
    if resolution is some(kelvin) {
      fields.put("resolution", kelvin).finish()
    } else {
      fields.finish()
    }
  })

  json.object()
    .put("url", peer_address(name))
    .put("max_requests", max_requests)
    .put("window_seconds", window_seconds)
    .raw_list("substations", substations)
    .finish()
}
