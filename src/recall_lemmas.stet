// Why the search finds every `last` that's needed too early. Nothing here runs.
part of recall

// Whether all that's needed of a node comes after a tick of `clock`.
spec fn is_late(search: Search, node: NodeId, clock: Clock?) -> Bool {
  search.reached.get(node)?.passage.least is some(:after_first(samplings))
    and presence.stays_within(
      search.block,
      search.clocks,
      search.clocks.get(node),
      samplings,
      clock,
    )
}

spec fn links_from(search: Search, reader: NodeId) -> [Link] { search.links.get(reader) else [] }

spec fn is_restart(search: Search, reader: NodeId, operand: NodeId) -> Bool {
  op = op_at(search.block, reader)
  gaps.delays(op, operand) or op is some(:result(_, _))
}

// Whether some nodes include the seeds, and each operand of a delay or a call that's needed.
spec fn has_starts(search: Search, nodes: [NodeId]) -> Bool {
  (every seed in search.seeds { nodes.has(seed.node) }) and every reader, _ in search.reached {
    every link in links_from(search, reader) {
      if is_restart(search, reader, link.operand) { nodes.has(link.operand) }
    }
  }
}

// Whether `needed` has each node that may be needed before `clock` has ticked.
spec fn is_closed(search: Search, clock: Clock?, needed: Map<NodeId, Reach>) -> Bool {
  has_starts(search, needed.keys()) and every reader, _ in needed {
    is_late(search, reader, clock)
      or every link in links_from(search, reader) { needed.has(link.operand) }
  }
}

spec fn is_safe(search: Search, node: NodeId, clock: Clock?) -> Bool {
  is_late(search, node, clock)
    or any needed: Map<NodeId, Reach> { is_closed(search, clock, needed) and not needed.has(node) }
}

spec fn is_safe_for(search: Search, clock: Clock?) -> Bool {
  every node: NodeId {
    if op_at(search.block, node) is some(:last(value, none)) and search.clocks.get(value) == clock {
      is_safe(search, node, clock)
    }
  }
}

spec fn is_safe_if_last(search: Search, node: NodeId) -> Bool {
  op_at(search.block, node) is not some(:last(value, none))
    or is_safe(search, node, search.clocks.get(value))
}

pub spec fn has_safe_lasts(search: Search) -> Bool {
  every node, _ in search.reached { is_safe_if_last(search, node) }
}

// Whether the first spread has followed every link, from a seed that asks for `level` of `start`.
pub spec fn has_spread_from(program: Program, search: Search, start: NodeId, level: Level) -> Bool {
  routes.cover_block(search.links, program, search.block)
    and (every node: NodeId {
      routes.is_settled(search.block, search.links, search.reached, node)
    })
    and (any seed in search.seeds { seed.node == start })
    and routes.has_reached(search.reached, none, start, level)
}

proof fn routes_wait_or_are_found(
  program: Program,
  search: Search,
  clock: Clock?,
  needed: Map<NodeId, Reach>,
  route: Route,
  level: Level,
) {
  require has_spread_from(program, search, start_of(route), level)
  require carries_value(program, search.block, route) and is_closed(search, clock, needed)
  claim needed.has(end_of(route))
    or gaps.waits_for(program, search.block, search.clocks, route, level, clock)

  if route is :step(before, to) | :through(before, _, to) {
    routes_wait_or_are_found(program, search, clock, needed, before, level)
    routes.no_route_is_missed(
      program, search.block, search.links, search.reached, none, before, level,
    )
    if op_at(search.block, end_of(before)) is not some(:view(_, _)) {
      own = gaps.need_along(program, search.block, before, level)
      prove routes.asks(
        search.links[end_of(before)],
        own,
        to,
        gaps.need_along(program, search.block, route, level),
      )
    }

    prove any link in links_from(search, end_of(before)) { link.operand == to }
  }
}

proof fn routes_to_safe_nodes_wait(
  program: Program,
  search: Search,
  clock: Clock?,
  route: Route,
  level: Level,
) {
  require has_spread_from(program, search, start_of(route), level)
  require carries_value(program, search.block, route) and is_safe(search, end_of(route), clock)
  claim gaps.waits_for(program, search.block, search.clocks, route, level, clock)

  routes.no_route_is_missed(program, search.block, search.links, search.reached, none, route, level)
  prove every needed: Map<NodeId, Reach> {
    if is_closed(search, clock, needed) and not needed.has(end_of(route)) {
      gaps.waits_for(program, search.block, search.clocks, route, level, clock)
    }
  } by {
    routes_wait_or_are_found(program, search, clock, needed, route, level)
  }
}

pub proof fn no_route_is_too_early(program: Program, search: Search, route: Route, level: Level) {
  require has_spread_from(program, search, start_of(route), level) and has_safe_lasts(search)
  claim not gaps.recalls_too_early(program, search.block, search.clocks, route, level)

  if carries_value(program, search.block, route)
      and op_at(search.block, end_of(route)) is some(:last(value, none)) {
    routes.no_route_is_missed(
      program, search.block, search.links, search.reached, none, route, level,
    )
    routes_to_safe_nodes_wait(program, search, search.clocks.get(value), route, level)
  }
}
