// What a need and a passage mean in a run, and why `spread` misses no route, if it's given links
// that ask for all that the operators read. Nothing here runs.
part of gap_search

pub spec fn at_most(tree: ClockTree, need: Need, limit: Need) -> Bool {
  match (need, limit) {
    (:no_tick, _) | (_, :every_tick) => true
    (:after(known), :after(other)) => tree.implies(known, other)
    else => false
  }
}

// Whether a need only asks for ticks after one of `clock`.
pub spec fn comes_after(tree: ClockTree, need: Need, clock: Clock?) -> Bool {
  :after(known) = need else return need is :no_tick
  every tick: Tick {
    if holds(tree.block, tree.clocks, tick, known) { is_on(tick, clock) }
  }
}

// Whether `operand` asks for all that `reader` and then `link` do.
spec fn includes(tree: ClockTree, operand: Passage, reader: Passage, link: Passage) -> Bool {
  at_most(tree, link.least, operand.least)
    and (not link.is_open
      or (at_most(tree, reader.least, operand.least) and (operand.is_open or not reader.is_open)))
}

spec fn is_passed_on(
  tree: ClockTree,
  reached: Map<NodeId, Reach>,
  reader: Passage,
  link: Link,
) -> Bool {
  reached.get(link.operand) is some(reach) and includes(tree, reach.passage, reader, link.passage)
}

// Whether nothing is left to spread from a node.
pub spec fn is_settled(
  tree: ClockTree,
  links: [List<Link>],
  reached: Map<NodeId, Reach>,
  node: NodeId,
) -> Bool {
  reach = reached.get(node) else return true
  node < links.size
    and every link in links[node] { is_passed_on(tree, reached, reach.passage, link) }
}

pub spec fn is_needed(tree: ClockTree, run: Run, need: Need, now: Int) -> Bool {
  :after(known) = need else return need is :every_tick
  any at, tick in run.ticks { at < now and holds(tree.block, tree.clocks, tick, known) }
}

// Whether a passage asks for its end on the tick `read_on`, if its start is needed on `now`.
spec fn allows(tree: ClockTree, run: Run, passage: Passage, now: Int?, read_on: Int) -> Bool {
  is_needed(tree, run, passage.least, read_on) or (passage.is_open and now == read_on)
}

// Whether one of a reader's links asks for `operand` on the tick `read_on`, if there is one.
spec fn asks(
  tree: ClockTree,
  run: Run,
  links: [Link],
  now: Int,
  operand: NodeId,
  read_on: Int?,
) -> Bool {
  tick = read_on else return true
  any link in links {
    link.operand == operand and allows(tree, run, link.passage, now, tick)
  }
}

pub spec fn cover_operands(links: [Link], tree: ClockTree, run: Run, id: NodeId, op: Op) -> Bool {
  every operand: NodeId, now: Int {
    if takes_value(op, operand) {
      asks(tree, run, links, now, operand, tick_read(run, id, op, operand, now))
    }
  }
}

pub spec fn cover_arguments(
  links: [Link],
  program: Program,
  tree: ClockTree,
  run: Run,
  op: Op,
) -> Bool {
  :result(call, output) = op else return true
  callee = callee_at(program, tree.block, call) else return true
  inner = run.calls.get(call) else return true
  every inside: Route, argument: NodeId, now: Int {
    if goes_in(callee, output, inside)
        and carries_value(program, callee, inside)
        and comes_out(program, tree.block, call, inside, argument) {
      asks(tree, run, links, now, argument, tick_along(program, callee, inner, inside, now))
    }
  }
}

// Whether each node's links ask for all that it reads.
pub spec fn cover_block(links: [List<Link>], program: Program, tree: ClockTree, run: Run) -> Bool {
  links.size == tree.block.nodes.size and every id, node in tree.block.nodes {
    cover_operands(links[id], tree, run, id, node.op)
      and cover_arguments(links[id], program, tree, run, node.op)
  }
}

// Whether a node has been reached for the tick `read_on`, if there is one. The seeds that are open
// are needed on `now`.
pub spec fn has_reached(
  tree: ClockTree,
  run: Run,
  reached: Map<NodeId, Reach>,
  now: Int?,
  node: NodeId,
  read_on: Int?,
) -> Bool {
  tick = read_on else return true
  reached.get(node) is some(reach) and allows(tree, run, reach.passage, now, tick)
}

pub proof fn each_step_has_a_link(
  program: Program,
  tree: ClockTree,
  run: Run,
  links: [List<Link>],
  route: Route,
  first: Int,
) {
  require cover_block(links, program, tree, run) and carries_value(program, tree.block, route)
  claim if route is :step(before, to) | :through(before, _, to)
      and tick_along(program, tree.block, run, before, first) is some(entered) {
    end_of(before) < links.size
      and asks(
        tree,
        run,
        links[end_of(before)],
        entered,
        to,
        tick_along(program, tree.block, run, route, first),
      )
  }
}

pub proof fn no_route_is_missed(
  program: Program,
  tree: ClockTree,
  run: Run,
  links: [List<Link>],
  reached: Map<NodeId, Reach>,
  now: Int?,
  route: Route,
  first: Int,
) {
  require cover_block(links, program, tree, run)
    and every node: NodeId { is_settled(tree, links, reached, node) }
  require carries_value(program, tree.block, route)
    and has_reached(tree, run, reached, now, start_of(route), first)
  claim has_reached(
    tree,
    run,
    reached,
    now,
    end_of(route),
    tick_along(program, tree.block, run, route, first),
  )

  if route is :step(before, _) | :through(before, _, _) {
    no_route_is_missed(program, tree, run, links, reached, now, before, first)
    each_step_has_a_link(program, tree, run, links, route, first)
  }
}

// Whether a search has followed every link from the seeds, and those cover a run.
pub spec fn has_spread(program: Program, search: Search, run: Run) -> Bool {
  run.signature.clocks == search.tree.clocks
    and cover_block(search.links, program, search.tree, run)
    and (every node: NodeId { is_settled(search.tree, search.links, search.reached, node) })
    and every seed in search.seeds {
      is_seeded(search.tree, search.reached, seed.node, seed.reach.passage)
    }
}

pub spec fn is_seeded_for(
  tree: ClockTree,
  run: Run,
  seeds: [Seed],
  node: NodeId,
  now: Int,
) -> Bool {
  any seed in seeds {
    seed.node == node and is_needed(tree, run, seed.reach.passage.least, now)
  }
}
