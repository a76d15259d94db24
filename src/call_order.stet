// A block is checked once, after the blocks that it calls, so none may call itself.
import graph
import ./network { Block, Program }
import ./problems { Problem, Span }

pub data Use { callee: Size, span: Span }

pub spec fn calls(block: Block, callee: Int) -> Bool {
  any node in block.nodes { node.op is :call(call) and call.block == callee }
}

pub fn calls_in(block: Block) -> List<Use> {
  claim every node in block.nodes {
    if node.op is :call(call) {
      any use in result { use.callee == call.block }
    }
  }

  claim every use in result { calls(block, use.callee) }

  block.nodes.filter_map(node => {
    :call(call) = node.op else return none
    Use { callee: call.block, span: node.span }
  })
}

pub fn called_blocks(program: Program) -> Set<Size> {
  claim every block in program.blocks {
    every node in block.nodes {
      if node.op is :call(call) { result.has(call.block) }
    }
  }

  Set.of(program.blocks.flat_map(block => calls_in(block)).map(use => use.callee))
}

fn components_of(uses_of: [List<Use>]) -> graph.Components {
  graph.Graph
    .of(uses_of, (edges, uses) => edges.add_all(uses.map(use => Int(use.callee))))
    .strongly_connected_components()
}

// The order of `callees_first`, without its checks.
pub fn unchecked_order(program: Program) -> List<Size> {
  components_of(program.blocks.map(block => calls_in(block))).order.map(block => Size(block))
}

// The library's order isn't proved, so this checks it. It returns each block's place in the order.
fn places_in(order: [Size], block_count: Size) -> List<Size> {
  claim result.size == block_count
  claim every at, id in order { result.get(id) == at }
  claim every id, place in result { order.get(place) == id }

  var places = List<Size>.filled(block_count, 0)
  for at, id in order { places[id] = at }
  is_right = (every at, id in order { places.get(id) == at })
    and every id, place in places { order.get(place) == id }
  if not is_right { panic("the order has each block once") }
  places
}

pub spec fn has_callees_first(program: Program, order: [Size]) -> Bool {
  every at, id in order {
    program.blocks.get(id) is some(block) and every node in block.nodes {
      if node.op is :call(call) { order[..at].has(call.block) }
    }
  }
}

// Returns every block, after its callees. Those that are recursive are reported, and come after
// all their other callees.
pub fn callees_first(program: Program, edit found: List<Problem>) -> List<Size> {
  claim every at, id in result { not result[..at].has(id) }
  claim every id in 0..program.blocks.size { result.has(id) }
  claim found.size >= old found.size
  claim if found.size == old found.size { has_callees_first(program, result) }

  found_before = found.size
  uses_of = program.blocks.map(block => calls_in(block))
  components = components_of(uses_of)
  for caller, uses in uses_of {
    use = uses.first_where(each => components.labels[each.callee] == components.labels[caller])
      else continue
    var message = "`{program.blocks[caller].name.text}` calls itself"
    if use.callee != caller {
      message.add(" through `{program.blocks[use.callee].name.text}`")
    }

    help = "a block needs a fixed amount of memory, so use `pre` to repeat something"
    found.push(Problem { kind: :recursion, span: use.span, message, help })
  }

  order = components.order.map(block => Size(block))
  places = places_in(order, uses_of.size)
  if found.size == found_before {
    is_in_order = every caller, uses in uses_of {
      uses.all(use => places[use.callee] < places[caller])
    }

    if not is_in_order {
      panic("without recursion, each block comes after its callees")
    }
  }

  order
}
