// The engineer's plan file: the schedule, the gateways, and the substations behind each.
import format
import json { Json }
import system
import time
import web
import ./address
import ./ramp

pub data Plan { schedule: Schedule, gateways: List<Gateway> }
pub Plan is Json

pub data Schedule {
  start: Moment? = none,  // at once, if there's none
  duration_minutes: Positive,
  step_kelvin: ramp.Step = 2,
  step_minutes: StepMinutes = 10,
}

// A gateway accepts at most `max_requests` in any period of `window_seconds`.
pub data Gateway {
  url: system.Setting,
  max_requests: RequestCount,
  window_seconds: Window = 1s,
  substations: List<Substation>,
}

pub data Substation { id: Id, goal: format.Flat<ramp.Goal> }

pub type Id = Text where is_id(it), "must be a name that fits in a URL, with no spaces or slashes"

type Positive = Int where it >= 1
type StepMinutes = Int where it >= 10

// These are the ranges that rate_limit accepts.
type RequestCount = Int where 1 <= it <= 0x7fff_ffff
type Window = time.Seconds where 0s < it <= 31_622_400s, "must be above 0 and at most a year"

pub type Invalid { message: LogLine }

Invalid is Shown {
  fn text(self) -> LogLine { @message }
}

// An id is one segment of a URL's path, and one word in the report.
fn is_id(text: Str) -> Bool {
  web.object_path("/", text) is not none
    and text.chars.all(c => not (c.is_space() or c.is_unsafe_to_print() or c is '/' | '\\'))
}

pub fn Schedule.interval(self) -> Duration { 1m * @step_minutes }

pub fn Schedule.duration(self) -> Duration { 1m * @duration_minutes }

pub fn Gateway.site(self) -> web.Site { address.site(@url) }

// Whether a substation behind this gateway has this id, and limits and a resolution that allow the
// setpoint.
pub spec fn Gateway.allows(self, id: Str, setpoint: ramp.Celsius) -> Bool {
  any substation in @substations {
    substation.id == id and substation.goal.value.allows(setpoint)
  }
}

pub spec fn Plan.substations(self) -> [Substation] { @gateways.flat_map(each => each.substations) }

// No two substations have the same id.
pub spec fn are_distinct(substations: [Substation]) -> Bool {
  every later in 0..substations.size {
    every earlier in 0..later { substations[earlier].id != substations[later].id }
  }
}

spec fn Gateway.address(self) -> Text? {
  if @site() returns site { address.normalized(site) } else { none }
}

spec fn have_own_addresses(gateways: [Gateway]) -> Bool {
  every later in 0..gateways.size {
    every earlier in 0..later { gateways[earlier].address() != gateways[later].address() }
  }
}

pub proof fn distinct_behind_each(gateways: [Gateway], at: Int) {
  require 0 <= at < gateways.size and are_distinct(gateways.flat_map(each => each.substations))
  claim are_distinct(gateways[at].substations)
}

// Refuses a plan for the mistakes that no single field shows.
pub fn Plan.check(self) {
  claim if succeeds { are_distinct(@substations()) }
  claim if succeeds { have_own_addresses(@gateways) }
  claim if succeeds {
    every gateway in @gateways {
      every each in gateway.substations { each.goal.value.resolution.takes(@schedule.step_kelvin) }
    }
  }

  @check_nothing_repeats()
  @check_has_substations()
  @check_step()
}

// Each mention of a gateway would get its own rate limit, and each of a substation its own ten
// minutes. They're checked in one pass, so that the first mistake in the file is the one named.
fn Plan.check_nothing_repeats(self) {
  claim if succeeds {
    are_distinct(@substations()) and have_own_addresses(@gateways)
  }

  var addresses = Set<Text>(), ids = Set<Text>()
  spec var seen: [Substation] = []
  for done, gateway in @gateways {
    invariant have_own_addresses(@gateways[..done])
    invariant every each in @gateways[..done] {
      each.address() is some(known) and addresses.has(known)
    }

    invariant seen == @gateways[..done].flat_map(each => each.substations)

    add_new_address(edit addresses, gateway)
    for substation in gateway.substations {
      invariant are_distinct(seen) and every each in seen { ids.has(each.id) }

      add_new_id(edit ids, substation.id)
      spec seen = seen + [substation]
    }
  }
}

fn add_new_address(edit addresses: Set<Text>, gateway: Gateway) {
  if addresses.add(address.normalized(gateway.site())) { return }
  fail Invalid { message: "the gateway {address.redacted(gateway.url)} is listed twice" }
}

fn add_new_id(edit ids: Set<Text>, id: Id) {
  if not ids.add(id) {
    fail Invalid { message: "the substation {id} is listed twice" }
  }
}

fn Plan.check_has_substations(self) {
  if @gateways.all(each => each.substations.is_empty()) {
    fail Invalid { message: "the plan has no substations" }
  }
}

fn Plan.check_step(self) {
  for gateway in @gateways {
    for substation in gateway.substations { substation.check_step(@schedule.step_kelvin) }
  }
}

fn Substation.check_step(self, step: ramp.Step) {
  resolution = @goal.value.resolution
  if resolution.divides(step) { return }

  kelvin = ramp.show(resolution.kelvin)
  fail Invalid { message: "step_kelvin must be a multiple of {kelvin}, the resolution of {@id}" }
}
