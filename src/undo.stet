// Turns a plan and a journal into the plan of a run that puts the controllers back.
import format
import system
import ./history { History }
import ./plan { Plan, Substation }
import ./ramp { Celsius, show }

part proofs/undo

type NothingToUndo {}

NothingToUndo is Shown {
  fn text(self) -> LogLine {
    "nothing to undo: none of the plan's substations is in the journal"
  }
}

// Only the start, the substations that aren't in the journal and the targets differ from the plan.
pub spec fn undoes(undoing: Plan, planned: Plan, journaled: History) -> Bool {
  undoing.schedule == plan.Schedule { ..planned.schedule, start: none }
    and undoing.gateways.size == planned.gateways.size
    and every at, listed in planned.gateways { covers(undoing.gateways[at], listed, journaled) }
}

spec fn covers(part: plan.Gateway, listed: plan.Gateway, journaled: History) -> Bool {
  covered = listed.substations.filter(each => journaled.has(each.id))
  part.url == listed.url
    and part.max_requests == listed.max_requests
    and part.window_seconds == listed.window_seconds
    and part.substations.size == covered.size
    and every at, each in covered { restores(part.substations[at], each, journaled) }
}

spec fn restores(aimed: Substation, listed: Substation, journaled: History) -> Bool {
  (goal, limits) = (aimed.goal.value, listed.goal.value)
  aimed.id == listed.id
    and goal.min == limits.min
    and goal.max == limits.max
    and goal.resolution == limits.resolution
    and journaled.get(listed.id) is some(record)
    and goal.target == max(limits.min, min(record.original, limits.max))
}

// Returns the plan with just the substations that are in the journal, and with their originals as
// the targets. Logs what can't be put back in full.
pub fn prepare(planned: Plan, journaled: History) -> Plan {
  proved require plan.are_distinct(planned.substations())
  claim if succeeds {
    undoes(result, planned, journaled) and plan.are_distinct(result.substations())
  }

  undoing = Plan {
    schedule: plan.Schedule { ..planned.schedule, start: none },
    gateways: planned.gateways.map(each => covered_part(each, journaled)),
  }

  proof stay_distinct(undoing.gateways, planned.gateways, journaled)

  covered = undoing.gateways.flat_map(each => each.substations)
  if covered.is_empty() { fail NothingToUndo {} }

  left_out = journaled.size - covered.size
  if left_out > 0 {
    Log.line("the plan leaves out {left_out} of the journal's substations")
  }

  for substation in covered {
    (original, target) = (journaled[substation.id].original, substation.goal.value.target)
    if original == target { continue }

    change = "{substation.id} was at {show(original)}, so its target is {show(target)}"
    Log.line("{system.unquoted_line(change)}, the nearer of its limits")
  }

  undoing
}

fn covered_part(listed: plan.Gateway, journaled: History) -> plan.Gateway {
  claim covers(result, listed, journaled)

  covered = listed.substations.filter(each => journaled.has(each.id))
  plan.Gateway {
    ..listed,
    substations: covered.map(each => aimed_at(each, journaled[each.id].original)),
  }
}

fn aimed_at(substation: Substation, original: Celsius) -> Substation {
  goal = substation.goal.value
  target = original.clamp(goal.min, goal.max)
  Substation { ..substation, goal: format.Flat(ramp.Goal { ..goal, target }) }
}
