// The search for missing first values. It works out on which ticks each node's value is needed, by
// spreading that back from readers to operands. history.stet and recall.stet judge what it reaches.
part gap_search_lemmas

import ./clock_tree { ClockTree, Known, holds }
import ./flow { Route, callee_at, comes_out, end_of, goes_in, start_of }
import ./gaps { carries_value, takes_value }
import ./network { Clock, NodeId, Op, Program }
import ./presence { Tick, is_on }
import ./runs { Run, tick_along, tick_read }

// `after(known)` lets off the ticks up to and including the first of which that's true.
pub type Need = no_tick | after(Known) | every_tick

// Lets off the first tick of a node's clock.
pub fn after_first(node: NodeId) -> Need { :after(Known { node }) }

pub fn Need.is_within(self, tree: ClockTree, other: Need) -> Bool {
  claim if result { at_most(tree, self, other) }

  match (self, other) {
    (:no_tick, _) | (_, :every_tick) => true
    (:after(own), :after(others)) => tree.is_within(own, others)
    else => false
  }
}

// Whether this only asks for ticks after one when `node` existed.
pub fn Need.waits_for(self, tree: ClockTree, node: NodeId) -> Bool {
  claim if result { at_most(tree, self, after_first(node)) }
  claim if result { comes_after(tree, self, tree.clocks.get(node)) }

  @is_within(tree, after_first(node))
}

fn Need.join(self, tree: ClockTree, other: Need) -> Need {
  claim at_most(tree, self, result) and at_most(tree, other, result)

  if @is_within(tree, other) { return other }
  if other.is_within(tree, self) { return self }
  (:after(own), :after(others)) = (self, other) else panic("all other needs are in order")
  :after(tree.either(own, others))
}

// Turns what's needed of a reader into what's needed of an operand. That's always at least `least`.
// If the passage is open, the reader's need gets through too. A chain of passages or a choice of
// them is again a passage, so one can stand for a whole block.
pub data Passage { least: Need = :no_tick, is_open: Bool = true }

// The passage that asks for `need`, whatever is needed of the reader.
pub fn fixed(take need: Need) -> Passage { Passage { least: need, is_open: false } }

fn Passage.then(self, tree: ClockTree, next: Passage) -> Passage {
  claim includes(tree, result, self, next)

  if not next.is_open { return next }
  Passage { least: @least.join(tree, next.least), is_open: @is_open }
}

pub data Link { operand: NodeId, passage: Passage = Passage {} }

// `passage` stands for all the routes from the seeds to a node. The rest describes a strictest one,
// for a report: `sink` is what needs the value, and `spoiler` is the node, if any, that makes it
// needed on its first tick in spite of a `->`. If neither of two routes is stricter, `rivals` has
// them both.
pub data Reach {
  passage: Passage,
  sink: NodeId,
  spoiler: NodeId? = none,
  rivals: Frozen<List<Reach>>? = none,
}

pub data Seed { node: NodeId, reach: Reach }

// A route to blame, if this doesn't wait for `node`.
pub fn Reach.culprit(self, tree: ClockTree, node: NodeId) -> Reach {
  var blamed = self
  while blamed.rivals is some(rivals)
      and rivals.first_where(rival => not rival.passage.least.waits_for(tree, node))
        is some(early) {
    blamed = early
  }

  blamed
}

// Follows a link from the node that this has reached.
pub fn Reach.extend(self, tree: ClockTree, reader: NodeId, link: Link) -> Reach {
  claim includes(tree, result.passage, @passage, link.passage)

  is_covered = @passage.least is :after(known) and tree.clocks[known.node] == tree.clocks[reader]
  Reach {
    passage: @passage.then(tree, link.passage),
    sink: @sink,
    spoiler: if is_covered { reader } else { @spoiler },
    rivals: if link.passage.is_open { @rivals } else { none },
  }
}

pub spec fn is_seeded(
  tree: ClockTree,
  reached: Map<NodeId, Reach>,
  node: NodeId,
  passage: Passage,
) -> Bool {
  reached.get(node) is some(reach) and includes(tree, reach.passage, passage, Passage {})
}

// Adds a route to a node, and queues the node if that asks more of it.
fn offer(
  tree: ClockTree,
  edit reached: Map<NodeId, Reach>,
  edit pending: Deque<NodeId>,
  node: NodeId,
  route: Reach,
) {
  claim is_seeded(tree, reached, node, route.passage)
  claim every other: NodeId {
    if (old reached).get(other) is some(earlier) {
      is_seeded(tree, reached, other, earlier.passage)
    }
  }

  claim every other: NodeId {
    pending.items().has(other)
      or (reached.get(other) == (old reached).get(other) and not (old pending).items().has(other))
  }

  var merged = route
  if reached.get(node) is some(earlier) {
    is_open = earlier.passage.is_open or route.passage.is_open
    if route.passage.least.is_within(tree, earlier.passage.least) {
      if is_open == earlier.passage.is_open { return }
      merged = earlier
    } else if not earlier.passage.least.is_within(tree, route.passage.least) {
      merged.passage.least = earlier.passage.least.join(tree, route.passage.least)
      merged.rivals = Frozen.of([earlier, route])
    }

    merged.passage.is_open = is_open
  }

  reached[node] = merged
  pending.push_back(node)
}

// Returns each node that the seeds depend on. `links[n]` leads to the operands of n.
pub fn spread(tree: ClockTree, links: [List<Link>], seeds: [Seed]) -> Map<NodeId, Reach> {
  claim every seed in seeds { is_seeded(tree, result, seed.node, seed.reach.passage) }
  claim every node: NodeId { is_settled(tree, links, result, node) }

  var reached = Map<NodeId, Reach>(), pending = Deque<NodeId>()
  for at, seed in seeds {
    invariant every done in seeds[..at] { is_seeded(tree, reached, done.node, done.reach.passage) }
    invariant every node: NodeId { pending.items().has(node) or not reached.has(node) }

    offer(tree, edit reached, edit pending, seed.node, seed.reach)
  }

  while pending.pop_front() is some(reader) {
    invariant every node: NodeId {
      pending.items().has(node) or is_settled(tree, links, reached, node)
    }

    reach = reached[reader]
    for at, link in links[reader] {
      invariant every seed in seeds { is_seeded(tree, reached, seed.node, seed.reach.passage) }
      invariant every node: NodeId {
        node == reader or pending.items().has(node) or is_settled(tree, links, reached, node)
      }

      invariant pending.items().has(reader) or reached.get(reader) == reach
      invariant every done in links[reader][..at] {
        is_passed_on(tree, reached, reach.passage, done)
      }

      offer(tree, edit reached, edit pending, link.operand, reach.extend(tree, reader, link))
    }
  }

  reached
}

// `reached` has all that the seeds need, by way of the links.
pub data Search {
  tree: read ClockTree,
  links: [List<Link>],
  seeds: [Seed],
  reached: read Map<NodeId, Reach>,
}
