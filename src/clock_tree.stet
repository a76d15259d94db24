// What follows from a tick of a clock: which cases a signal may have, and so what else exists.
import ./network { Block, Clock, Condition, NodeId }
import ./presence { Tick, are_one_signal, is_on, is_possible, is_present }

// What's known of a tick: `node` exists on it, and each fact is true if its signal exists. The
// facts are for ticks that no node's clock describes, such as those of either of two arms. Most
// have no facts, and so store no list.
pub data Known { node: NodeId, stored_facts: Frozen<List<Condition>>? = none }

pub fn Known.of(node: NodeId, take facts: List<Condition>) -> Known {
  claim result.node == node and result.facts() == facts

  if facts.is_empty() { Known { node } } else { Known { node, stored_facts: Frozen.of(facts) } }
}

pub fn Known.facts(self) -> [Condition] {
  if @stored_facts is some(facts) { facts.value } else { [] }
}

// Comparing two clocks means climbing from both to the one that they share, and the search for gaps
// does that at every node. Shortcuts keep this quick: without them, a gap through 30,000 samplings
// takes 8 seconds and not half a second. A climb of n levels takes about n / spacing long steps,
// and up to `spacing` short ones. So the best spacing is near the square root of the depth, and 128
// suits clocks that are tens of thousands deep.
const shortcut_spacing = 128

// `depths` counts the conditions in each node's clock. A node's shortcut is the nearest signal
// above it whose depth is a multiple of the spacing.
pub type ClockTree {
  pub readonly block: read Block,
  pub readonly clocks: [Clock],
  depths: List<Size>,
  shortcuts: List<NodeId>,
}
  claim lead_to_faster(@block, @clocks, @shortcuts)

spec fn lead_to_faster(block: Block, clocks: [Clock], shortcuts: [NodeId]) -> Bool {
  every node, above in shortcuts {
    presence.is_within(block, clocks, clocks.get(node), clocks.get(above))
  }
}

// No clock may depend on itself.
pub fn ClockTree.new(block: Block, clocks: [Clock]) -> ClockTree {
  claim result.block == block and result.clocks == clocks

  var depths = List<Size>.filled(clocks.size, 0), waiting = List<NodeId>()
  var shortcuts = List<NodeId>.filled_by(clocks.size, node => node)
  for start in 0..clocks.size {
    invariant lead_to_faster(block, clocks, shortcuts)

    var node: NodeId = start
    while depths[node] == 0 and clocks[node] is :when(condition) {
      waiting.push(node)
      node = condition.signal
    }

    while waiting.pop() is some(slower) and clocks[slower] is :when(Condition { signal, .. }) {
      invariant lead_to_faster(block, clocks, shortcuts)

      depths[slower] = depths[signal] + 1
      shortcuts[slower] = if depths[signal] % shortcut_spacing == 0 {
        signal
      } else {
        shortcuts[signal]
      }
    }
  }

  ClockTree { block, clocks, depths, shortcuts }
}

// Whether each copy of a signal that's present has one of `cases`.
pub spec fn has_case(
  block: Block,
  clocks: [Clock],
  tick: Tick,
  signal: NodeId,
  cases: [Size],
) -> Bool {
  every other: NodeId {
    if are_one_signal(block, signal, other) and is_present(clocks, tick, other) {
      tick.cases.get(other) is some(case) and cases.has(case)
    }
  }
}

pub spec fn holds(block: Block, clocks: [Clock], tick: Tick, known: Known) -> Bool {
  is_possible(block, clocks, tick)
    and is_present(clocks, tick, known.node)
    and every fact in known.facts() { has_case(block, clocks, tick, fact.signal, fact.cases) }
}

pub spec fn ClockTree.implies(self, known: Known, other: Known) -> Bool {
  every tick: Tick {
    if holds(@block, @clocks, tick, known) { holds(@block, @clocks, tick, other) }
  }
}

spec fn ClockTree.limits(self, known: Known, signal: NodeId, cases: [Size]) -> Bool {
  every tick: Tick {
    if holds(@block, @clocks, tick, known) { has_case(@block, @clocks, tick, signal, cases) }
  }
}

fn narrowed(possible: List<Size>?, cases: [Size]) -> List<Size> {
  claim every case in cases {
    if possible is not some(earlier) or earlier.has(case) { result.has(case) }
  }

  earlier = possible else return copy cases
  allowed = Set.of(cases)
  earlier.filter(case => allowed.has(case))
}

// The cases that a signal may have, or none if nothing that's known tests it.
pub fn ClockTree.cases_of(self, known: Known, signal: NodeId) -> List<Size>? {
  claim are_one_signal(@block, signal, signal)
  claim if result is some(cases) { @limits(known, signal, cases) }

  original = @block.signals[signal].original
  var possible: List<Size>? = none, node = known.node
  for fact in known.facts() {
    invariant if possible is some(cases) { @limits(known, signal, cases) }

    if @block.signals[fact.signal].original == original {
      possible = narrowed(possible, fact.cases)
    }
  }

  while @clocks[node] is :when(condition) {
    invariant if possible is some(cases) { @limits(known, signal, cases) }
    invariant @implies(known, Known { node })

    node = condition.signal
    if @block.signals[node].original == original { possible = narrowed(possible, condition.cases) }
  }

  possible
}

// Whether a signal is known to have one of `cases`, if it exists.
pub fn ClockTree.says(self, known: Known, signal: NodeId, cases: [Size]) -> Bool {
  claim if result {
    are_one_signal(@block, signal, signal) and @limits(known, signal, cases)
  }

  possible = @cases_of(known, signal) else return false
  allowed = Set.of(cases)
  possible.all(case => allowed.has(case))
}

// A node on the slowest clock that those of `a` and `b` are both sampled from.
fn ClockTree.shared(self, a: NodeId, b: NodeId) -> NodeId {
  claim @implies(Known { node: a }, Known { node: result })
  claim @implies(Known { node: b }, Known { node: result })

  var above_a = a, above_b = b
  while @depths[above_a] != @depths[above_b] or @clocks[above_a] != @clocks[above_b] {
    invariant @implies(Known { node: a }, Known { node: above_a })
    invariant @implies(Known { node: b }, Known { node: above_b })

    if @depths[above_a] > @depths[above_b] {
      above_a = @climb(above_a, @depths[above_b])
    } else {
      above_b = @climb(above_b, @depths[above_a])
    }
  }

  above_a
}

// Goes up by one sampling, or by more if that doesn't pass `depth`.
fn ClockTree.climb(self, node: NodeId, depth: Size) -> NodeId {
  claim @implies(Known { node }, Known { node: result })

  if @depths[@shortcuts[node]] >= depth { @shortcuts[node] } else { @condition(node).signal }
}

pub fn ClockTree.condition(self, node: NodeId) -> read Condition {
  :when(condition) = @clocks[node] else panic("every clock is sampled from `always`")
  condition
}

// The facts, and then the conditions of the node's clock from the innermost out, but for the
// outermost `skipped` of those.
pub fn ClockTree.conditions(self, known: Known, skipped: Size = 0) -> List<Condition> {
  var conditions = copy known.facts(), node = known.node
  while @depths[node] > skipped {
    conditions.push(@condition(node))
    node = @condition(node).signal
  }

  conditions
}

// Whether each condition of a node's clock follows from what's known of the same signal.
pub fn ClockTree.exists(self, known: Known, node: NodeId) -> Bool {
  claim if result { @implies(known, Known { node }) }

  shared = @shared(known.node, node)
  var above = node
  while @clocks[above] != @clocks[shared] {
    invariant if @implies(known, Known { node: above }) { @implies(known, Known { node }) }

    condition = @condition(above)
    if not @says(known, condition.signal, condition.cases) { return false }
    above = condition.signal
  }

  true
}

// Whether `other` follows from `known`.
pub fn ClockTree.is_within(self, known: Known, other: Known) -> Bool {
  claim if result { @implies(known, other) }

  @exists(known, other.node) and other.facts().all(fact => @says(known, fact.signal, fact.cases))
}

// All that's known of a tick if either `a` or `b` is.
pub fn ClockTree.either(self, a: Known, b: Known) -> Known {
  claim @implies(a, result) and @implies(b, result)

  shared = @shared(a.node, b.node)
  var facts = List<Condition>()
  shallower = if @depths[a.node] < @depths[b.node] { a } else { b }
  for tested in @conditions(shallower, @depths[shared]) {
    invariant every fact in facts {
      @limits(a, fact.signal, fact.cases) and @limits(b, fact.signal, fact.cases)
    }

    in_a = @cases_of(a, tested.signal) else continue
    in_b = @cases_of(b, tested.signal) else continue
    facts.push(Condition { ..tested, cases: Frozen.of(Set.of(in_a + in_b).keys().sorted()) })
  }

  Known.of(shared, facts)
}
