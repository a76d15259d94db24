// On which ticks a node's value is needed, and how that spreads back from readers to operands.
import ./gaps { Level, at_most }
import ./network { Block, NodeId, Op, Window }
import ./routes { includes, is_passed_on, is_settled, through, through_window }

// `after_first(0)` is every tick but the first of the node's own clock. `after_first(n)` only lets
// off the first tick of the clock that's n samplings faster, on which the node may not even exist,
// so a larger n asks for more.
pub type Need = after_first(Size) | every_tick

fn Need.is_within(self, other: Need) -> Bool {
  match (self, other) {
    (_, :every_tick) => true
    (:every_tick, _) => false
    (:after_first(own), :after_first(others)) => own <= others
  }
}

fn stricter(a: Need, b: Need) -> Need {
  if a.is_within(b) { b } else { a }
}

// Turns what's needed of a reader into what's needed of an operand. That's always at least `least`.
// If the reader's need gets through too, the operand's clock is `shift` samplings slower. A chain
// of passages or a choice of them is again a passage, so one can stand for a whole block.
pub data Passage { least: Need = :after_first(0), shift: Int? }

pub const unchanged = Passage { shift: 0 }

// The passage that asks for `need`, whatever is needed of the reader.
pub fn fixed(need: Need) -> Passage { Passage { least: need, shift: none } }

fn Passage.apply(self, need: Need) -> Need {
  shift = @shift else return @least
  :after_first(levels) = need else return :every_tick
  stricter(@least, :after_first(max(levels + shift, 0)))
}

fn Passage.then(self, next: Passage) -> Passage {
  shift: Int? = if @shift is some(first) and next.shift is some(second) {
    first + second
  } else {
    none
  }

  Passage { least: next.apply(@least), shift }
}

fn Passage.join(self, other: Passage) -> Passage {
  shift: Int? = match (@shift, other.shift) {
    (some(own), some(others)) => max(own, others)
    else => @shift else other.shift
  }

  Passage { least: stricter(@least, other.least), shift }
}

// A need grows by uneven steps through a window, so no one passage gives just what's needed. This
// one always gives enough, and no more than that if `least` is what's needed of the view.
fn passage_through(window: Window, least: Need) -> Passage {
  claim every level: Level {
    at_most(through_window(window, level), through(result, level))
  }

  :after_first(samplings) = least else return fixed(:every_tick)
  first = window.limits.find_where(limit => samplings <= limit) else window.limits.size
  var shift = window.limits.size - window.distance
  for at in first..window.limits.size {
    invariant shift >= window.limits.size - window.distance
    invariant every done in first..at { shift >= done - window.limits[done] }

    shift = max(shift, at - window.limits[at])
  }

  Passage { least: :after_first(first), shift }
}

pub data Link { operand: NodeId, passage: Passage }

// The link to follow from an operator that `reader` leads to. Only a view's depends on that.
pub fn Link.after(self, op: Op, reader: Passage) -> Link {
  :view(_, window) = op else return self
  Link { ..self, passage: passage_through(window, reader.least) }
}

// `passage` stands for all the routes from the seeds to a node. The rest describes a strictest one,
// for a report: `sink` is what needs the value, and `spoiler` is the node, if any, that makes it
// needed on its first tick in spite of a `->`.
pub data Reach { passage: Passage, sink: NodeId, spoiler: NodeId? = none }

pub data Seed { node: NodeId, reach: Reach }

pub fn Reach.includes_first_tick(self) -> Bool { @passage.least != :after_first(0) }

fn Reach.extend(self, reader: NodeId, link: Link) -> Reach {
  spoiler: NodeId? = if @includes_first_tick() { @spoiler } else { reader }
  Reach { passage: @passage.then(link.passage), sink: @sink, spoiler }
}

pub spec fn asks_all_of(passage: Passage, other: Passage) -> Bool {
  includes(passage, other, unchanged)
}

pub spec fn is_seeded(reached: Map<NodeId, Reach>, node: NodeId, passage: Passage) -> Bool {
  reached.get(node) is some(reach) and asks_all_of(reach.passage, passage)
}

// Adds a route to a node, and queues the node if that asks more of it.
fn offer(
  edit reached: Map<NodeId, Reach>,
  edit pending: Deque<NodeId>,
  node: NodeId,
  route: Reach,
) {
  claim is_seeded(reached, node, route.passage)
  claim every other: NodeId {
    if (old reached).get(other) is some(earlier) { is_seeded(reached, other, earlier.passage) }
  }

  claim every other: NodeId {
    pending.items().has(other)
      or (reached.get(other) == (old reached).get(other) and not (old pending).items().has(other))
  }

  var merged = route
  if reached.get(node) is some(earlier) {
    passage = earlier.passage.join(route.passage)
    if passage == earlier.passage { return }
    merged = Reach {
      ..if passage.least == earlier.passage.least { earlier } else { route },
      passage,
    }
  }

  reached[node] = merged
  pending.push_back(node)
}

// Returns each node that the seeds depend on. `links[n]` leads to the operands of n. This ends if
// the block's clocks agree, since the shifts around any cycle then add up to nothing.
pub fn spread(block: Block, links: [List<Link>], seeds: [Seed]) -> Map<NodeId, Reach> {
  claim every seed in seeds { is_seeded(result, seed.node, seed.reach.passage) }
  claim every node: NodeId { is_settled(block, links, result, node) }

  var reached = Map<NodeId, Reach>(), pending = Deque<NodeId>()
  for at, seed in seeds {
    invariant every done in seeds[..at] { is_seeded(reached, done.node, done.reach.passage) }
    invariant every node: NodeId { pending.items().has(node) or not reached.has(node) }

    offer(edit reached, edit pending, seed.node, seed.reach)
  }

  while pending.pop_front() is some(reader) {
    invariant every node: NodeId {
      pending.items().has(node) or is_settled(block, links, reached, node)
    }

    reach = reached[reader]
    op = block.nodes[reader].op
    for at, link in links[reader] {
      invariant every seed in seeds { is_seeded(reached, seed.node, seed.reach.passage) }
      invariant every node: NodeId {
        node == reader or pending.items().has(node) or is_settled(block, links, reached, node)
      }

      invariant pending.items().has(reader) or reached.get(reader) == reach
      invariant every done in links[reader][..at] {
        is_passed_on(reached, reach.passage, done.after(op, reach.passage))
      }

      offer(
        edit reached,
        edit pending,
        link.operand,
        reach.extend(reader, link.after(op, reach.passage)),
      )
    }
  }

  reached
}
