// Why the search from outputs and conditions finds every gap. Nothing here runs.
part of history

spec fn has_seed(seeds: [Seed], node: NodeId, needed: Level) -> Bool {
  any each in seeds {
    each.node == node and at_most(needed, level_of(each.reach.passage.least))
  }
}

// Whether the seeds ask for all that a node's condition needs, or those of the block that it calls.
spec fn seed_node(seeds: [Seed], callees: Map<Size, Summary>, op: Op) -> Bool {
  match op {
    :sample(_, test, _) | :merge(test, _) | :switch(test, _) => has_seed(seeds, test, :every_tick)
    :call(call) =>
      callees.get(call.block) is some(summary) and seed_inputs(seeds, call, summary.conditions)
    else => true
  }
}

spec fn seed_inputs(seeds: [Seed], call: Call, asked: [Need?]) -> Bool {
  every input, need in asked {
    if need is some(known) {
      call.arguments.get(input) is some(argument) and has_seed(seeds, argument, level_of(known))
    }
  }
}

spec fn seed_ports(seeds: [Seed], ports: [Port]) -> Bool {
  every port in ports {
    if port.clock is some(:when(condition)) { has_seed(seeds, condition.signal, :every_tick) }
  }
}

spec fn seed_trails(seeds: [Seed], program: Program, block: Block) -> Bool {
  every trail: Trail {
    if is_trail(program, block, trail) {
      has_seed(seeds, start_of(last_route(trail)), need_on_entry(program, block, trail))
    }
  }
}

proof fn no_trail_is_missed(
  program: Program,
  block: Block,
  links: [List<Link>],
  seeds: [Seed],
  reached: Map<NodeId, Reach>,
  trail: Trail,
) {
  require cover_block(links, program, block)
    and every node: NodeId { is_settled(block, links, reached, node) }
  require seed_trails(seeds, program, block) and is_trail(program, block, trail)
  require every each in seeds { needs.is_seeded(reached, each.node, each.reach.passage) }
  claim has_reached(
    reached,
    none,
    end_of(last_route(trail)),
    need_along(program, block, last_route(trail), need_on_entry(program, block, trail)),
  )

  needed = need_on_entry(program, block, trail)
  routes.no_route_is_missed(program, block, links, reached, none, last_route(trail), needed)
}

proof fn no_gap_is_reached(
  program: Program,
  block: Block,
  links: [List<Link>],
  reached: Map<NodeId, Reach>,
) {
  require cover_block(links, program, block)
    and every node: NodeId { is_settled(block, links, reached, node) }
  require every output: NodeId {
    if is_output(block, output) { has_reached(reached, none, output, :every_tick) }
  }

  require every id, reach in reached {
    block.nodes.get(id)?.op is not some(:previous(_)) or not reach.includes_first_tick()
  }

  claim no_output_reads_a_gap(program, block)

  prove every route: Route {
    if is_output(block, start_of(route)) { not reads_a_gap(program, block, route, :every_tick) }
  } by {
    if carries_value(program, block, route) {
      routes.no_route_is_missed(program, block, links, reached, none, route, :every_tick)
    }
  }
}

proof fn no_early_last_is_missed(program: Program, search: recall.Search, of_conditions: [Seed]) {
  require cover_block(search.links, program, search.block)
    and every node: NodeId { is_settled(search.block, search.links, search.reached, node) }
  require every each in search.seeds {
    needs.is_seeded(search.reached, each.node, each.reach.passage)
  }

  require seed_trails(of_conditions, program, search.block)
    and of_conditions.is_prefix_of(search.seeds)
  require every output: NodeId {
    if is_output(search.block, output) { has_seed(search.seeds, output, :every_tick) }
  }

  require recall.has_safe_lasts(search)
  claim gaps.nothing_recalls_too_early(program, search.block, search.clocks)

  block = search.block
  prove every route: Route {
    if is_output(block, start_of(route)) {
      not gaps.recalls_too_early(program, block, search.clocks, route, :every_tick)
    }
  } by {
    recall.no_route_is_too_early(program, search, route, :every_tick)
  }

  prove every trail: Trail {
    if is_trail(program, block, trail) {
      not gaps.recalls_too_early(
        program,
        block,
        search.clocks,
        last_route(trail),
        need_on_entry(program, block, trail),
      )
    }
  } by {
    recall.no_route_is_too_early(
      program,
      search,
      last_route(trail),
      need_on_entry(program, block, trail),
    )
  }
}
