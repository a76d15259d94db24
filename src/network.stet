// A program with its names looked up. Each block is a network of nodes, one for each signal and
// each expression, which is what all the checks read.
import graph
import ./problems { Span }
import ./syntax { BodyId, Name, Operator }

// An index into a block's `nodes`. The signals come first: inputs, outputs, locals and then copies.
pub type NodeId = Size

pub type Type = int | real | enumeration(Size)

// `bool` is an enumeration like any other, and is the first of each program's.
pub const bool_type: Type = :enumeration(0)

pub data Enumeration { name: Text, cases: List<Text> }

// Holds on the ticks when `signal` is present and has one of `cases`. They're in ascending order,
// so that two ways to write one condition are equal. They're shared, since each node on a clock
// holds its condition.
pub data Condition { signal: NodeId, enumeration: Size, cases: Frozen<List<Size>> }

// When a node is present. `always` means on each tick of its block. A condition's signal has a
// clock of its own, so clocks form a tree.
pub type Clock = always | when(Condition)

// For each block that has passed, its nodes' clocks. Those of its inputs and outputs come first,
// and only mention each other.
pub type CalleeClocks = Map<Size, List<Clock>>

pub data Arm { condition: Condition, value: NodeId, span: Span }

// A case, where an arm of a switch lists it.
pub data Listed { enumeration: Size, case: Size, span: Span }

// If the switch is inside an arm on the same signal, `possible` has the nearest such arm's cases.
pub data Switch { signal: NodeId, listed: List<Listed>, possible: Frozen<List<Size>>? }

pub data Call {
  block: Size,
  arguments: List<NodeId>,
  // For each of the callee's inputs and outputs, the caller's signal that it's joined to, if any.
  signals: List<NodeId?>,
}

// A `test` is the node that mentions the condition's signal. A call is followed at once by its
// results, one for each output. A `view` is an arm's copy of an outside signal, on the arm's ticks.
// A `join` takes a signal's value from the arms that define it. Unless that's all the arms of their
// switch, it exists `only` in their cases. The `value` of a `last` mentions the signal itself, and
// never a view, so it has that signal's clock.
pub type Op =
  | input
  | defined(NodeId)
  | view(outside: NodeId)
  | mention(NodeId)
  | constant(Type)
  | apply(Operator, List<NodeId>)
  | previous(NodeId)
  | last(value: NodeId, start: NodeId?)
  | initialize(first: NodeId, rest: NodeId)
  | sample(value: NodeId, test: NodeId, condition: Condition)
  | merge(test: NodeId, arms: List<Arm>)
  | switch(test: NodeId, switch: Switch)
  | join(switch: NodeId, arms: List<Arm>, only: Condition?)
  | call(Call)
  | result(call: NodeId, output: Size)

pub data Node { op: Op, span: Span }

// An input or an output, as it's declared.
pub data Port { name: Name, value_type: Type, clock: Clock? }

// An arm only mentions signals of its own body, so it has a copy of each one that it shares with
// other bodies. A signal that isn't a copy is its own `original`.
pub data Signal { name: Text, original: NodeId, body: BodyId }

pub data Block {
  name: Name,
  input_count: Size,
  ports: List<Port>,
  original_count: Size,
  signals: List<Signal>,
  body_clocks: List<Clock>,  // when each body runs
  is_only_arm: List<Bool>,   // whether each body is the only arm of its switch
  nodes: List<Node>,
}

pub data Program { enumerations: List<Enumeration>, blocks: List<Block> }

pub spec fn mentions(nodes: [Node], id: NodeId, signal: NodeId) -> Bool {
  nodes.get(id)?.op is some(:mention(named)) and named == signal
}

// A condition's signal is stored twice. The clocks read it from the condition, or from each arm of
// a merge, and the other checks read it through the `test`.
pub spec fn tests_one_signal(nodes: [Node], op: Op) -> Bool {
  match op {
    :sample(_, test, condition) => mentions(nodes, test, condition.signal)
    :merge(test, arms) => every arm in arms { mentions(nodes, test, arm.condition.signal) }
    :switch(test, switch) => mentions(nodes, test, switch.signal)
    else => true
  }
}

pub spec fn each_tests_one_signal(nodes: [Node]) -> Bool {
  every node in nodes { tests_one_signal(nodes, node.op) }
}

pub fn Op.operands(self) -> List<NodeId> {
  match self {
    :input | :constant(_) => []
    :defined(value) | :view(value) | :mention(value) | :previous(value) | :result(value, _) => [
      value,
    ]
    :last(value, none) => [value]
    :last(value, some(start)) => [value, start]
    :apply(_, operands) => operands
    :initialize(first, rest) => [first, rest]
    :sample(value, test, _) => [value, test]
    :merge(test, arms) | :join(test, arms, _) => {
      var operands: List<NodeId> = [test]
      for arm in arms { operands.push(arm.value) }
      operands
    }
    :switch(test, _) => [test]
    :call(call) => call.arguments
  }
}

// Every node, after its operands wherever a cycle allows. Inferring in this order finds a conflict
// where signals are combined, and not at the equation of one that was used before it was defined.
// Unless it goes `through_lasts`, a `last` doesn't bring its signal forward.
pub fn Block.operands_first(self, through_lasts: Bool) -> List<NodeId> {
  claim every id in 0..@nodes.size { result.has(id) }

  uses = graph.Graph.of(@nodes, (edges, node) => {
    for operand in node.op.operands() {
      is_recalled = node.op is :last(value, _) and operand == value
      if through_lasts or not is_recalled { edges.add(operand) }
    }
  })

  uses.postorder(List.filled_by(@nodes.size, id => id)).map(id => NodeId(id))
}

// When the body that has a signal runs.
pub fn Block.body_clock(self, signal: NodeId) -> Clock { @body_clocks[@signals[signal].body] }

// The signal that a view brings into its arm.
pub fn Block.outside_of(self, view: NodeId) -> NodeId {
  :view(outside) = @nodes[view].op else panic("an arm reads through a view")
  outside
}

// Returns the call that a `result` node comes from.
pub fn Block.call_at(self, id: NodeId) -> read Call {
  :call(call) = @nodes[id].op else panic("a result comes from a call")
  call
}

// Whether a signal is what the call `id` passes to one of the callee's ports, or gets from it.
pub fn Block.joins(self, id: NodeId, call: Call, port: Size, signal: NodeId) -> Bool {
  if call.arguments.get(port) is some(argument) {
    return @nodes.get(argument)?.op is some(:mention(named)) and named == signal
  }

  @nodes.get(signal)?.op is some(:defined(value))
    and @nodes.get(value)?.op is some(:result(source, output))
    and source == id
    and output == port - call.arguments.size
}

// A callee's conditions are renamed by its call's `signals`, so clocks only agree through a block
// if those are the call's own arguments and targets.
pub fn Program.has_joined_calls(self, block: Block) -> Bool {
  every id, node in block.nodes {
    node.op is not :call(call)
      or (@blocks.get(call.block) is some(callee)
        and call.arguments.size == callee.input_count
        and call.signals.size == callee.ports.size
        and every port, joined in call.signals {
          joined is not some(signal) or block.joins(id, call, port, signal)
        })
  }
}

// What the checks rely on of a program whose names have been looked up.
pub spec fn is_wired(program: Program, block: Block) -> Bool {
  each_tests_one_signal(block.nodes) and program.has_joined_calls(block)
}

pub fn Program.type_name(self, value_type: Type) -> Str {
  match value_type {
    :int => "int"
    :real => "real"
    :enumeration(id) => @enumerations[id].name
  }
}
