// What each construct demands of clocks. The solver proposes clocks that meet these demands, and a
// block is accepted only if none of them is left unmet.
import ./network { Arm, Block, Call, CalleeClocks, Clock, Condition, NodeId }
import ./presence { agrees, keeps_declared_clocks }

// The clock of another node, or a particular one.
pub type Term = like(NodeId) | exactly(Clock)

// This only chooses the words of a report.
pub type Reason =
  | own_clock
  | declaration
  | equation
  | combination
  | sampling
  | arm
  | argument(input: Size)

// `owner` is the node that makes the demand.
pub data Demand { owner: NodeId, node: NodeId, term: Term, reason: Reason }

pub spec fn meets(clocks: [Clock], demand: Demand) -> Bool {
  match demand.term {
    :like(other) => clocks.get(demand.node) == clocks.get(other)
    :exactly(clock) => clocks.get(demand.node) == clock
  }
}

pub spec fn meets_all(clocks: [Clock], demands: [Demand]) -> Bool {
  every demand in demands { meets(clocks, demand) }
}

// A call runs its block on a clock of its own, which is what `always` means inside that block.
fn at_call(clock: Clock, id: NodeId, call: Call) -> Term {
  :when(condition) = clock else return :like(id)
  signal = call.signals[condition.signal] else panic("a condition is passed by name")
  :exactly(:when(Condition { ..condition, signal }))
}

fn own_clock(id: NodeId, take term: Term) -> Demand {
  Demand { owner: id, node: id, term, reason: :own_clock }
}

fn in_its_case(id: NodeId, arm: Arm) -> Demand {
  Demand { owner: id, node: arm.value, term: :exactly(:when(arm.condition)), reason: :arm }
}

fn combination(id: NodeId, operands: [NodeId]) -> List<Demand> {
  claim every clocks: List<Clock> {
    if meets_all(clocks, result) {
      every operand in operands { clocks.get(operand) == clocks.get(id) }
    }
  }

  first = operands[0]
  others =
    operands[1..].map(node => Demand { owner: id, node, term: :like(first), reason: :combination })
  [own_clock(id, :like(first))] + others
}

fn demands_of(block: Block, id: NodeId, callees: CalleeClocks) -> List<Demand> {
  claim every clocks: List<Clock> {
    if meets_all(clocks, result) { agrees(block, callees, clocks, id) }
  }

  match block.nodes[id].op {
    // A constant is there whenever it's wanted.
    :input | :constant(_) => []
    // Being read from an arm decides nothing about a signal's clock.
    :view(_) => []
    :defined(value) => [Demand { owner: id, node: value, term: :like(id), reason: :equation }]
    :mention(value) | :previous(value) | :switch(value, _) => [own_clock(id, :like(value))]
    // A `last` fits any clock, whatever its signal has.
    :last(_, none) => []
    :last(_, some(start)) => [own_clock(id, :like(start))]
    :apply(_, operands) => combination(id, operands)
    :initialize(first, rest) => combination(id, [first, rest])
    :sample(value, _, condition) => [
      own_clock(id, :exactly(:when(condition))),
      Demand { owner: id, node: value, term: :like(condition.signal), reason: :sampling },
    ]
    :merge(test, arms) => [own_clock(id, :like(test))] + arms.map(arm => in_its_case(id, arm))
    :join(switch, arms, only) => {
      term: Term = if only is some(condition) { :exactly(:when(condition)) } else { :like(switch) }
      [own_clock(id, term)] + arms.map(arm => in_its_case(id, arm))
    }
    :call(call) => List.filled_by(call.arguments.size, input => Demand {
      owner: id,
      node: call.arguments[input],
      term: at_call(callees[call.block][input], id, call),
      reason: :argument(input),
    })
    :result(source, output) => {
      call = block.call_at(source)
      [own_clock(id, at_call(callees[call.block][call.arguments.size + output], source, call))]
    }
  }
}

fn declarations(block: Block) -> List<Demand> {
  claim every clocks: List<Clock> {
    if meets_all(clocks, result) { keeps_declared_clocks(block, clocks) }
  }

  var demands = List<Demand>()
  for id, port in block.ports {
    clock = port.clock else continue
    demands.push(Demand { owner: id, node: id, term: :exactly(clock), reason: :declaration })
  }

  for id, node in block.nodes {
    if node.op is :view(_) { demands.push(own_clock(id, :exactly(block.body_clock(id)))) }
  }

  demands
}

// Where demands conflict, the earlier one wins, so the declared clocks come first, with those of
// views. A join that only a `last` reads comes after every equation, so it decides nothing.
pub fn demands_in(block: Block, callees: CalleeClocks) -> List<Demand> {
  claim every clocks: List<Clock> {
    if meets_all(clocks, result) {
      keeps_declared_clocks(block, clocks)
        and every id in 0..block.nodes.size { agrees(block, callees, clocks, id) }
    }
  }

  var demands = declarations(block)
  order = block.operands_first(through_lasts: false)
  for at, id in order {
    invariant every clocks: List<Clock> {
      if meets_all(clocks, demands) {
        keeps_declared_clocks(block, clocks)
          and every done in order[..at] { agrees(block, callees, clocks, done) }
      }
    }

    demands.append(demands_of(block, id, callees))
  }

  demands
}

pub fn Demand.is_met(self, clocks: [Clock]) -> Bool {
  claim result == meets(clocks, self)

  match @term {
    :like(other) => clocks[@node] == clocks[other]
    :exactly(clock) => clocks[@node] == clock
  }
}
