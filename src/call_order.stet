// A block is checked once, after the blocks that it calls, so none may call itself.
import graph
import ./network { Block, Program }
import ./problems { Problem, Span }

pub data Use { callee: Size, span: Span }

pub fn calls_in(block: Block) -> List<Use> {
  claim every node in block.nodes {
    if node.op is :call(call) {
      any use in result { use.callee == call.block }
    }
  }

  block.nodes.filter_map(node => {
    :call(call) = node.op else return none
    Use { callee: call.block, span: node.span }
  })
}

// The library's order isn't proved, so this checks it. It returns each block's place in the order.
fn places_in(order: [Size], block_count: Size) -> List<Size> {
  claim result.size == block_count
  claim every at, id in order { result.get(id) == at }
  claim every id, place in result { order.get(place) == id }

  var places = List<Size>.filled(block_count, 0)
  for at, id in order { places[id] = at }
  is_right = (every at, id in order { places.get(id) == at })
    and every id, place in places { order.get(place) == id }
  if not is_right { panic("the order has each block once") }
  places
}

// Returns every block, after its callees. Those that are recursive are reported, and come after
// all their other callees.
pub fn callees_first(program: Program, edit found: List<Problem>) -> List<Size> {
  claim every at, id in result { not result[..at].has(id) }

  calls = program.blocks.map(block => calls_in(block))
  components = graph.Graph
    .of(calls, (edges, uses) => edges.add_all(uses.map(use => Int(use.callee))))
    .strongly_connected_components()
  for caller, uses in calls {
    use = uses.first_where(each => components.labels[each.callee] == components.labels[caller])
      else continue
    var message = "`{program.blocks[caller].name.text}` calls itself"
    if use.callee != caller {
      message.add(" through `{program.blocks[use.callee].name.text}`")
    }

    help = "a block needs a fixed amount of memory, so use `pre` to repeat something"
    found.push(Problem { kind: :recursion, span: use.span, message, help })
  }

  order = components.order.map(block => Size(block))
  _ = places_in(order, calls.size)
  order
}
