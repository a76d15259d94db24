// Why the search finds every `last` that's needed too early. Nothing here runs.
part of recall

spec fn is_late(search: Search, node: NodeId, clock: Clock?) -> Bool {
  search.reached.get(node) is some(reach) and comes_after(search.tree, reach.passage.least, clock)
}

spec fn links_from(search: Search, reader: NodeId) -> [Link] { search.links.get(reader) else [] }

spec fn is_restart(search: Search, reader: NodeId, operand: NodeId) -> Bool {
  op = op_at(search.tree.block, reader)
  op is some(:previous(_) | :result(_, _)) or (op is some(:last(value, _)) and value == operand)
}

// Whether some nodes include the seeds, and each operand that a delay or a call may keep from
// before `clock` has ticked.
spec fn has_starts(search: Search, clock: Clock?, nodes: [NodeId]) -> Bool {
  (every seed in search.seeds { nodes.has(seed.node) }) and every reader, _ in search.reached {
    every link in links_from(search, reader) {
      if is_restart(search, reader, link.operand) {
        nodes.has(link.operand) or comes_after(search.tree, link.passage.least, clock)
      }
    }
  }
}

// Whether `needed` has each node that may be needed before `clock` has ticked.
spec fn is_closed(search: Search, clock: Clock?, needed: Map<NodeId, Reach>) -> Bool {
  has_starts(search, clock, needed.keys()) and every reader, _ in needed {
    every link in links_from(search, reader) {
      needed.has(link.operand)
        or (not link.passage.is_open and comes_after(search.tree, link.passage.least, clock))
    }
  }
}

spec fn is_safe(search: Search, node: NodeId, clock: Clock?) -> Bool {
  is_late(search, node, clock)
    or any needed: Map<NodeId, Reach> { is_closed(search, clock, needed) and not needed.has(node) }
}

spec fn is_safe_for(search: Search, clock: Clock?) -> Bool {
  every node: NodeId {
    if op_at(search.tree.block, node) is some(:last(value, none))
        and search.tree.clocks.get(value) == clock {
      is_safe(search, node, clock)
    }
  }
}

spec fn is_safe_if_last(search: Search, node: NodeId) -> Bool {
  op_at(search.tree.block, node) is not some(:last(value, none))
    or is_safe(search, node, search.tree.clocks.get(value))
}

pub spec fn has_safe_lasts(search: Search) -> Bool {
  every node, _ in search.reached { is_safe_if_last(search, node) }
}

proof fn routes_wait_or_are_found(
  program: Program,
  search: Search,
  run: Run,
  clock: Clock?,
  needed: Map<NodeId, Reach>,
  route: Route,
  first: Int,
) {
  require has_spread(program, search, run) and is_closed(search, clock, needed)
  require carries_value(program, search.tree.block, route)
    and is_seeded_for(search.tree, run, search.seeds, start_of(route), first)
  claim if tick_along(program, search.tree.block, run, route, first) is some(read_on) {
    needed.has(end_of(route)) or has_ticked(run, clock, read_on)
  }

  if route is :step(before, _) | :through(before, _, _) {
    routes_wait_or_are_found(program, search, run, clock, needed, before, first)
    gap_search.no_route_is_missed(
      program, search.tree, run, search.links, search.reached, none, before, first,
    )
    gap_search.each_step_has_a_link(program, search.tree, run, search.links, route, first)
  }
}

pub proof fn no_route_is_too_early(
  program: Program,
  search: Search,
  run: Run,
  route: Route,
  first: Int,
) {
  require has_spread(program, search, run) and has_safe_lasts(search)
  require carries_value(program, search.tree.block, route)
    and is_seeded_for(search.tree, run, search.seeds, start_of(route), first)
  claim if op_at(search.tree.block, end_of(route)) is some(:last(value, none))
      and tick_along(program, search.tree.block, run, route, first) is some(read_on) {
    has_ticked(run, search.tree.clocks.get(value), read_on)
  }

  gap_search.no_route_is_missed(
    program, search.tree, run, search.links, search.reached, none, route, first,
  )
  if op_at(search.tree.block, end_of(route)) is some(:last(value, none))
      and tick_along(program, search.tree.block, run, route, first) is some(read_on) {
    clock = search.tree.clocks.get(value)
    prove is_safe(search, end_of(route), clock)
    prove every needed: Map<NodeId, Reach> {
      if is_closed(search, clock, needed) and not needed.has(end_of(route)) {
        has_ticked(run, clock, read_on)
      }
    } by {
      routes_wait_or_are_found(program, search, run, clock, needed, route, first)
    }
  }
}
