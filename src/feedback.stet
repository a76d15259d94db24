// Every feedback cycle has to pass through a delay.
import ./loops
import ./network { Block, NodeId, Program }
import ./problems { Label, Problem }

// For each output of a block, the inputs whose values it takes on the same tick. The conditions of
// its clock aren't listed for that alone, since a caller's merge reads those itself.
pub type Feedthrough = List<List<NodeId>>

// Whether a node takes the current value of another. A call's result does that through the inputs
// that its block's summary lists.
spec fn reads_at_once(
  block: Block,
  callees: Map<Size, Feedthrough>,
  id: NodeId,
  other: NodeId,
) -> Bool {
  id < block.nodes.size and match block.nodes[id].op {
    :input | :constant(_) | :previous(_) => false
    :defined(value) | :mention(value) => other == value
    :apply(_, operands) => operands.has(other)
    :initialize(first, rest) => other == first or other == rest
    :sample(value, test, _) => other == value or other == test
    :merge(test, arms) => other == test or any arm in arms { other == arm.value }
    :call(call) => call.arguments.has(other)
    :result(source, output) => block.nodes.get(source)?.op is some(:call(call))
      and callees.get(call.block) is some(outputs)
      and output < outputs.size
      and any input in outputs[output] { call.arguments.get(input) == other }
  }
}

pub spec fn is_instant_cycle(
  block: Block,
  callees: Map<Size, Feedthrough>,
  walk: [NodeId],
) -> Bool {
  walk.size > 1
    and walk[0] == walk[walk.size - 1]
    and every at in 1..walk.size { reads_at_once(block, callees, walk[at - 1], walk[at]) }
}

// The nodes that a node needs on the same tick. It also needs the conditions of its clock, but a
// value can only get back to one of those through a merge, which reads that condition itself.
fn instant_reads(block: Block, id: NodeId, callees: Map<Size, Feedthrough>) -> List<NodeId> {
  claim every other: NodeId {
    result.has(other) == reads_at_once(block, callees, id, other)
  }

  match block.nodes[id].op {
    :previous(_) => []
    :result(source, output) => {
      call = block.call_at(source)
      callees[call.block][output].map(input => call.arguments[input])
    }
    else => block.nodes[id].op.operands()
  }
}

// `path` begins and ends at a signal.
fn explain(program: Program, block: Block, path: [Int]) -> Problem {
  var labels = List<Label>(), reader = path[0], through = ""
  for id in path {
    node = block.nodes[id]
    if node.op is :result(source, _) {
      through.add(", through `{program.blocks[block.call_at(source).block].name.text}`")
    } else if node.op is :mention(signal) {
      text = "`{block.signals[reader].text}` needs `{block.signals[signal].text}`{through}"
      labels.push(Label { span: node.span, text })
      reader = signal
      through.clear()
    }
  }

  Problem {
    kind: :feedback,
    span: block.nodes[path[0]].span,
    message: "`{block.signals[path[0]].text}` needs its own value on the same tick",
    labels,
    help: "delay one step of the cycle with `pre`",
  }
}

// Returns none if it finds a problem.
pub fn check_feedback(
  program: Program,
  block: Block,
  callees: Map<Size, Feedthrough>,
  edit found: List<Problem>,
) -> Feedthrough? {
  claim if result is not none {
    every walk: List<NodeId> { not is_instant_cycle(block, callees, walk) }
  }

  claim (result is none) == (found.size > old found.size)
  claim found.size >= old found.size

  reads = List.filled_by(block.nodes.size, id => instant_reads(block, id, callees))
  paths = loops.find_loops(reads)
  for path in paths { found.push(explain(program, block, path)) }
  if not paths.is_empty() { return none }

  needs = loops.graph_of(reads)
  List.filled_by(block.ports.size - block.input_count, output => {
    // allow(slow-guard): the list that's checked has one item.
    reached = needs.reachable([block.input_count + output])
    reached.map(id => NodeId(id)).filter(id => id < block.input_count).sorted()
  })
}
