// What a single route of links needs, and the proof that `needs.spread` misses no route. Nothing
// here runs. A level is a Need with exact arithmetic, where none stands for every tick.
import ./needs { Link, Need, Passage, Reach }
import ./network { NodeId }

pub spec fn level_of(need: Need) -> Int? {
  if need is :after_first(levels) { levels } else { none }
}

pub spec fn at_most(level: Int?, limit: Int?) -> Bool {
  limit is not some(highest) or (level is some(own) and own <= highest)
}

pub spec fn through(passage: Passage, level: Int?) -> Int? {
  shift = passage.shift else return level_of(passage.least)
  max(try level_of(passage.least), try level + shift)
}

// Whether `operand` asks for all that `reader` and then `link` do.
pub spec fn includes(operand: Passage, reader: Passage, link: Passage) -> Bool {
  at_most(through(link, level_of(reader.least)), level_of(operand.least))
    and if reader.shift is some(first) and link.shift is some(second) {
      operand.shift is some(shift) and shift >= first + second
    } else {
      true
    }
}

pub spec fn is_passed_on(reached: Map<NodeId, Reach>, reader: Passage, link: Link) -> Bool {
  reached.get(link.operand) is some(reach) and includes(reach.passage, reader, link.passage)
}

// Whether nothing is left to spread from a node.
pub spec fn is_settled(links: [List<Link>], reached: Map<NodeId, Reach>, node: NodeId) -> Bool {
  reach = reached.get(node) else return true
  node < links.size and every link in links[node] { is_passed_on(reached, reach.passage, link) }
}

pub spec fn end_of(start: NodeId, route: [Link]) -> NodeId { route.last()?.operand else start }

pub spec fn is_route(links: [List<Link>], start: NodeId, route: [Link]) -> Bool {
  last = route.last() else return true
  before = route[..route.size - 1]
  is_route(links, start, before) and links.get(end_of(start, before)) is some(all) and all.has(last)
}

// What a route needs of its end, if `level` is needed of its start.
pub spec fn need_along(route: [Link], level: Int?) -> Int? {
  last = route.last() else return level
  through(last.passage, need_along(route[..route.size - 1], level))
}

pub proof fn no_route_is_missed(
  links: [List<Link>],
  reached: Map<NodeId, Reach>,
  start: NodeId,
  route: [Link],
) {
  require every node: NodeId { is_settled(links, reached, node) }
  require reached.has(start) and is_route(links, start, route)
  claim reached.get(end_of(start, route)) is some(reach)
    and at_most(
      need_along(route, level_of(reached[start].passage.least)),
      level_of(reach.passage.least),
    )

  if not route.is_empty() {
    before = route[..route.size - 1]
    no_route_is_missed(links, reached, start, before)
  }
}
