// Turns a plan and a journal into the plan of a run that puts the controllers back.
import format
import system
import ./history { History }
import ./plan { Plan, Substation }
import ./ramp { Celsius, show }

type NothingToUndo {}

NothingToUndo is Shown {
  fn text(self) -> LogLine {
    "nothing to undo: none of the plan's substations is in the journal"
  }
}

// Returns the plan with just the substations that are in the journal, and with their originals as
// the targets. Logs what can't be put back in full.
pub fn prepare(planned: Plan, journaled: History) -> Plan {
  undoing = Plan {
    schedule: plan.Schedule { ..planned.schedule, start: none },
    gateways: planned.gateways.map(each => covered_part(each, journaled)),
  }

  covered = undoing.gateways.flat_map(each => each.substations)
  if covered.is_empty() { fail NothingToUndo {} }

  left_out = journaled.size - covered.size
  if left_out > 0 {
    Log.line("the plan leaves out {left_out} of the journal's substations")
  }

  for substation in covered {
    (original, target) = (journaled[substation.id].original, substation.goal.value.target)
    if original == target { continue }

    change = "{substation.id} was at {show(original)}, so its target is {show(target)}"
    Log.line("{system.unquoted_line(change)}, the nearer of its limits")
  }

  undoing
}

fn covered_part(listed: plan.Gateway, journaled: History) -> plan.Gateway {
  covered = listed.substations.filter(each => journaled.has(each.id))
  plan.Gateway {
    ..listed,
    substations: covered.map(each => aimed_at(each, journaled[each.id].original)),
  }
}

fn aimed_at(substation: Substation, original: Celsius) -> Substation {
  goal = substation.goal.value
  target = original.clamp(goal.min, goal.max)
  Substation { ..substation, goal: format.Flat(ramp.Goal { ..goal, target }) }
}
