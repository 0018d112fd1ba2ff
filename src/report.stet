// What the engineer is told about each controller.
import system
import unicode
import ./controller { Controller }
import ./plan { Plan }
import ./ramp { show }

table Status   | label: Str {
  on_target    | "on target"
  lagging      | "lagging"
  refused      | "refused"
  drifted      | "drifted"
  out_of_range | "out of range"
}

fn status(controller: Controller) -> Status {
  claim (result is :on_target) == controller.is_on_target()

  stop = controller.stop else return if controller.is_on_target() { :on_target } else { :lagging }
  match stop {
    :refused(_) => :refused
    :drifted(_) => :drifted
    :out_of_range(_) => :out_of_range
  }
}

// Says what is holding a controller back, if anything is.
fn explanation(controller: Controller) -> Text {
  if controller.stop is some(stop) {
    return match stop {
      :refused(reason) => reason
      :drifted(expected) => "expected {show(expected)}"
      :out_of_range(reason) => explain_range(reason, controller.goal)
    }
  }

  var parts = List<Text>()
  if controller.unconfirmed is some(sent) { parts.push("sent {show(sent)}, not confirmed") }
  if controller.last_failure is some(reason) { parts.push(reason) }
  parts.join("; ")
}

fn explain_range(reason: ramp.OutOfRange, goal: ramp.Goal) -> Text {
  (unit, limits) = (show(goal.resolution.kelvin), "{show(goal.min)} to {show(goal.max)}")
  match reason {
    :over_a_step_outside => "over a step outside {limits}"
    :no_multiple_within_reach => "over 2 K from any multiple of {unit} within {limits}"
  }
}

fn last_reading(controller: Controller) -> Text {
  controller.confirmed.map(reading => show(reading.setpoint)) else "unknown"
}

// One line for the log, such as "N1 at 70: sent 68, not confirmed".
pub fn progress(controller: Controller) -> Text {
  var line = "{controller.id} at {last_reading(controller)}"
  if controller.is_settled() { line += ", {status(controller).label}" }
  detail = explanation(controller)
  if detail.is_empty() { line } else { "{line}: {detail}" }
}

pub fn log_rounded_targets(planned: Plan) {
  for substation in planned.gateways.flat_map(each => each.substations) {
    (given, rounded) = (substation.goal.value.target, substation.goal.value.rounded().target)
    if rounded == given { continue }

    change = "{substation.id} has its target rounded from {show(given)} to {show(rounded)}"
    Log.line(system.unquoted_line(change))
  }
}

// A table of the controllers that aren't on target, and then a count of each status.
pub fn summary(controllers: [Controller]) -> Text {
  claim result.ends_with(totals(controllers))
  claim if not controllers.all(each => each.was_read_at_target()) {
    result.starts_with(unicode.format_table(rows(controllers), []))
  }

  listed = rows(controllers)
  table = if listed.size > 1 { unicode.format_table(listed, []) + "\n" } else { "" }
  table + totals(controllers)
}

fn rows(controllers: [Controller]) -> List<List<Text>> {
  claim result.size == 1 + controllers.count(each => not each.is_on_target())
  claim every each in controllers {
    each.was_read_at_target() or any row in result[1..] {
      row.size == 5 and row[0] == each.id and row[1] != "on target"
    }
  }

  heading: List<Text> = ["SUBSTATION", "STATUS", "SETPOINT", "TARGET", "DETAIL"]
  [heading] + controllers.filter(each => not each.is_on_target()).map(each => row(each))
}

fn row(controller: Controller) -> List<Text> {
  [
    controller.id,
    status(controller).label,
    last_reading(controller),
    show(controller.goal.target),
    explanation(controller),
  ]
}

fn totals(controllers: [Controller]) -> Text {
  claim result.starts_with("{controllers.count(each => each.is_on_target())} on target, ")

  counts = Status.all.map(kind => "{controllers.count(each => status(each) == kind)} {kind.label}")
  "{counts.join(", ")}\n"
}
