// Leaving substations out of a plan can't make it name one twice.
part of undo

spec fn have_same_ids(first: [Substation], second: [Substation]) -> Bool {
  first.size == second.size and every at in 0..first.size { first[at].id == second[at].id }
}

proof fn stay_distinct(parts: [plan.Gateway], gateways: [plan.Gateway], journaled: History) {
  require parts.size == gateways.size
  require every at, listed in gateways { covers(parts[at], listed, journaled) }
  require plan.are_distinct(gateways.flat_map(each => each.substations))
  claim plan.are_distinct(parts.flat_map(each => each.substations))

  cover_in_order(parts, gateways, journaled)
}

proof fn cover_in_order(parts: [plan.Gateway], gateways: [plan.Gateway], journaled: History) {
  require parts.size == gateways.size
  require every at, listed in gateways { covers(parts[at], listed, journaled) }
  claim have_same_ids(
    parts.flat_map(each => each.substations),
    gateways.flat_map(each => each.substations).filter(each => journaled.has(each.id)),
  )
}
