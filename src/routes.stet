// What a passage means, and the proof that `needs.spread` misses no route, if it's given links that
// ask for all that the operators need. Nothing here runs.
import ./flow { Route, callee_at, comes_out, end_of, goes_in, op_at, start_of }
import ./gaps { Level, at_most, carries_value, need_along, need_of, takes_value }
import ./needs { Link, Need, Passage, Reach }
import ./network { Block, NodeId, Op, Program, Window }

pub spec fn level_of(need: Need) -> Level {
  if need is :after_first(levels) { :after_first(levels) } else { :every_tick }
}

pub spec fn through(passage: Passage, level: Level) -> Level {
  shift = passage.shift else return level_of(passage.least)
  (:after_first(least), :after_first(own)) = (passage.least, level) else return :every_tick
  :after_first(max(Int(least), own + shift))
}

pub spec fn through_window(window: Window, level: Level) -> Level {
  :after_first(samplings) = level else return :every_tick
  :after_first(gaps.samplings_outside(window, samplings))
}

// Whether `operand` asks for all that `reader` and then `link` do.
pub spec fn includes(operand: Passage, reader: Passage, link: Passage) -> Bool {
  at_most(through(link, level_of(reader.least)), level_of(operand.least))
    and if reader.shift is some(first) and link.shift is some(second) {
      operand.shift is some(shift) and shift >= first + second
    } else {
      true
    }
}

pub spec fn is_passed_on(reached: Map<NodeId, Reach>, reader: Passage, link: Link) -> Bool {
  reached.get(link.operand) is some(reach) and includes(reach.passage, reader, link.passage)
}

// Whether nothing is left to spread from a node.
pub spec fn is_settled(
  block: Block,
  links: [List<Link>],
  reached: Map<NodeId, Reach>,
  node: NodeId,
) -> Bool {
  reach = reached.get(node) else return true
  op = op_at(block, node) else return false
  node < links.size and every link in links[node] {
    is_passed_on(reached, reach.passage, link.after(op, reach.passage))
  }
}

// Whether one of a reader's links asks at least `needed` of `operand`, if `level` is asked of it.
pub spec fn asks(links: [Link], level: Level, operand: NodeId, needed: Level) -> Bool {
  any link in links {
    link.operand == operand and at_most(needed, through(link.passage, level))
  }
}

pub spec fn cover_operands(links: [Link], op: Op) -> Bool {
  // A view's passage is only chosen as its link is followed.
  if op is :view(outside, _) {
    return any link in links { link.operand == outside }
  }

  every operand: NodeId, level: Level {
    if takes_value(op, operand) { asks(links, level, operand, need_of(op, operand, level)) }
  }
}

pub spec fn cover_arguments(links: [Link], program: Program, block: Block, op: Op) -> Bool {
  :result(call, output) = op else return true
  callee = callee_at(program, block, call) else return true
  every inside: Route, argument: NodeId, level: Level {
    if goes_in(callee, output, inside)
        and carries_value(program, callee, inside)
        and comes_out(program, block, call, inside, argument) {
      asks(links, level, argument, need_along(program, callee, inside, level))
    }
  }
}

// Whether each node's links ask for all that it needs.
pub spec fn cover_block(links: [List<Link>], program: Program, block: Block) -> Bool {
  links.size == block.nodes.size and every id, node in block.nodes {
    cover_operands(links[id], node.op) and cover_arguments(links[id], program, block, node.op)
  }
}

// What a passage asks for if `level` is needed of its start, or with none, whatever is.
spec fn asked_by(passage: Passage, level: Level?) -> Level {
  if level is some(known) { through(passage, known) } else { level_of(passage.least) }
}

// Whether at least `needed` has reached a node, if `level` is needed of the seeds.
pub spec fn has_reached(
  reached: Map<NodeId, Reach>,
  level: Level?,
  node: NodeId,
  needed: Level,
) -> Bool {
  reached.get(node) is some(reach) and at_most(needed, asked_by(reach.passage, level))
}

pub proof fn no_route_is_missed(
  program: Program,
  block: Block,
  links: [List<Link>],
  reached: Map<NodeId, Reach>,
  level: Level?,
  route: Route,
  first: Level,
) {
  require cover_block(links, program, block)
    and every node: NodeId { is_settled(block, links, reached, node) }
  require carries_value(program, block, route)
    and has_reached(reached, level, start_of(route), first)
  claim has_reached(reached, level, end_of(route), need_along(program, block, route, first))

  if route is :step(before, to) | :through(before, _, to) {
    no_route_is_missed(program, block, links, reached, level, before, first)
    reader = end_of(before)
    own = need_along(program, block, before, first)
    needed = need_along(program, block, route, first)
    if op_at(block, reader) is some(:view(_, window)) {
      prove needed == through_window(window, own)
    } else {
      prove asks(links[reader], own, to, needed)
    }
  }
}
