// Why the search from outputs and conditions finds every gap. Nothing here runs.
part of history

spec fn fits_call(
  program: Program,
  callees: Map<Size, Summary>,
  run: Run,
  id: NodeId,
  call: Call,
) -> Bool {
  run.calls.get(id) is some(inner)
    and program.blocks.get(call.block) is some(callee)
    and call.arguments.size == callee.input_count
    and ports.is_joined(run, id, call, inner)
    and (callees.get(call.block) is not some(summary) or is_true(program, callee, inner, summary))
}

// All that the search relies on of a run: it has these clocks, and its calls keep to their
// summaries.
pub spec fn fits(
  program: Program,
  block: Block,
  clocks: [Clock],
  callees: Map<Size, Summary>,
  run: Run,
) -> Bool {
  run.signature.clocks == clocks
    and (every tick in run.ticks { presence.is_possible(block, clocks, tick) })
    and every id, node in block.nodes {
      if node.op is :call(call) { fits_call(program, callees, run, id, call) }
    }
}

pub proof fn runs_fit(
  program: Program,
  known: CalleeClocks,
  callees: Map<Size, Summary>,
  block: Block,
  clocks: [Clock],
) {
  require are_true(program, known, callees) and presence.is_well_clocked(block, known, clocks)
  require network.is_wired(program, block)
  claim every checked: Checked, run: Run {
    if runs.builds_on(checked, program, known)
        and runs.is_run(checked, block, run)
        and run.signature.clocks == clocks {
      fits(program, block, clocks, callees, run)
    }
  }
}

proof fn summaries_cover_arguments(
  program: Program,
  tree: ClockTree,
  callees: Map<Size, Summary>,
  run: Run,
  id: NodeId,
  call: Call,
  output: Size,
  inner: [Link],
  outer: [Link],
) {
  require fits(program, tree.block, tree.clocks, callees, run)
    and op_at(tree.block, id) == Op.call(call)
  require callees.get(call.block) is some(summary)
    and output < summary.outputs.size
    and summary.outputs[output] == inner
  require outer.size == inner.size and every at, link in inner {
    call.arguments.get(link.operand) == outer[at].operand
      and outer[at].passage.is_open == link.passage.is_open
      and ports.stands_for(tree, id, call, outer[at].passage.least, link.passage.least)
  }

  claim gap_search.cover_arguments(outer, program, tree, run, :result(id, output))

  prove fits_call(program, callees, run, id, call)
}

spec fn has_seed(seeds: [Seed], node: NodeId) -> Bool {
  any each in seeds {
    each.node == node and each.reach.passage.least is :every_tick
  }
}

// Whether the seeds ask for all that a node's condition needs, or those of the block that it calls.
spec fn seed_node(
  seeds: [Seed],
  tree: ClockTree,
  callees: Map<Size, Summary>,
  id: NodeId,
  op: Op,
) -> Bool {
  match op {
    :sample(_, test, _) | :merge(test, _) | :switch(test, _) => has_seed(seeds, test)
    :call(call) => callees.get(call.block) is some(summary)
      and seed_inputs(seeds, tree, id, call, summary.conditions)
    else => true
  }
}

spec fn seed_inputs(seeds: [Seed], tree: ClockTree, id: NodeId, call: Call, asked: [Need]) -> Bool {
  every input, need in asked {
    need is :no_tick or any each in seeds {
      call.arguments.get(input) == each.node
        and ports.stands_for(tree, id, call, each.reach.passage.least, need)
    }
  }
}

spec fn seed_ports(seeds: [Seed], declared: [Port]) -> Bool {
  every port in declared {
    if port.clock is some(:when(condition)) { has_seed(seeds, condition.signal) }
  }
}

spec fn seed_conditions(seeds: [Seed], tree: ClockTree, callees: Map<Size, Summary>) -> Bool {
  seed_ports(seeds, tree.block.ports)
    and every id, node in tree.block.nodes { seed_node(seeds, tree, callees, id, node.op) }
}

// The tick on which a trail reads the node where its last route begins.
spec fn tick_on_entry(program: Program, block: Block, run: Run, trail: Trail, now: Int) -> Int? {
  :from_callee(call, inside, _) = trail else return now
  tick_along_trail(
    program,
    try flow.callee_at(program, block, call),
    try run.calls.get(call),
    inside,
    now,
  )
}

proof fn trails_begin_at_seeds(
  program: Program,
  tree: ClockTree,
  callees: Map<Size, Summary>,
  seeds: [Seed],
  run: Run,
  trail: Trail,
  now: Int,
) {
  require fits(program, tree.block, tree.clocks, callees, run)
  require seed_conditions(seeds, tree, callees) and is_trail(program, tree.block, trail)
  claim if tick_on_entry(program, tree.block, run, trail, now) is some(first) {
    tick_along_trail(program, tree.block, run, trail, now)
        == tick_along(program, tree.block, run, last_route(trail), first)
      and gap_search.is_seeded_for(tree, run, seeds, start_of(last_route(trail)), first)
  } else {
    tick_along_trail(program, tree.block, run, trail, now) is none
  }
}

spec fn has_safe_pres(search: Search) -> Bool {
  every id, reach in search.reached {
    if op_at(search.tree.block, id) is some(:previous(_)) {
      gap_search.at_most(search.tree, reach.passage.least, after_first(id))
    }
  }
}

proof fn no_route_reads_a_gap(
  program: Program,
  search: Search,
  run: Run,
  route: Route,
  first: Int,
) {
  require gap_search.has_spread(program, search, run)
    and has_safe_pres(search)
    and recall.has_safe_lasts(search)
  require carries_value(program, search.tree.block, route)
    and gap_search.is_seeded_for(search.tree, run, search.seeds, start_of(route), first)
  claim not runs.is_missing(
    search.tree.block,
    run,
    end_of(route),
    tick_along(program, search.tree.block, run, route, first),
  )

  gap_search.no_route_is_missed(
    program, search.tree, run, search.links, search.reached, none, route, first,
  )
  recall.no_route_is_too_early(program, search, run, route, first)
}

proof fn no_gap_is_missed(
  program: Program,
  search: Search,
  callees: Map<Size, Summary>,
  of_conditions: [Seed],
  run: Run,
) {
  require fits(program, search.tree.block, search.tree.clocks, callees, run)
  require gap_search.has_spread(program, search, run)
    and has_safe_pres(search)
    and recall.has_safe_lasts(search)
  require seed_conditions(of_conditions, search.tree, callees)
    and of_conditions.is_prefix_of(search.seeds)
  require every output: NodeId {
    if is_output(search.tree.block, output) { has_seed(search.seeds, output) }
  }

  claim runs.takes_no_missing_value(program, search.tree.block, run)

  block = search.tree.block

  // A route from an output begins at a seed, and so does the last route of a condition's trail.
  prove every route: Route, now: Int {
    if carries_value(program, block, route) and is_output(block, start_of(route)) {
      not runs.is_missing(block, run, end_of(route), tick_along(program, block, run, route, now))
    }
  } by {
    no_route_reads_a_gap(program, search, run, route, now)
  }

  prove every trail: Trail, now: Int {
    if is_trail(program, block, trail) {
      not runs.is_missing(
        block,
        run,
        end_of(last_route(trail)),
        tick_along_trail(program, block, run, trail, now),
      )
    }
  } by {
    trails_begin_at_seeds(program, search.tree, callees, of_conditions, run, trail, now)
    if tick_on_entry(program, block, run, trail, now) is some(first) {
      no_route_reads_a_gap(program, search, run, last_route(trail), first)
    }
  }
}
