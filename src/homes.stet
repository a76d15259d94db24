// Which arms a local leaves. Its home is the body whose clock for it is the one that counts, and it
// leaves each arm between its equations and that body. Three things take it out of an arm:
//
// - An equation or a use outside the arm, which moves its home.
// - A `last` outside the arm. That mustn't decide the local's clock, so its home stays, and only a
//   copy of it leaves.
// - The arm being its switch's only one, if the local exists on all its ticks. Such an arm runs
//   whenever the tested signal exists, so `k` always exists here, though nothing uses it:
//
//     switch c { true | false => { k = x; } }
//
// The text of a block shows the first two, which give a `Home`. The third takes the block's clocks,
// and gives a `TrueHome`. But there are no clocks until every local has a home. So `resolve` looks
// up the names for a draft, infers its clocks, and looks them up again if a local has to move.
import ./bodies { Tree, for_each_form, for_each_use }
import ./call_order
import ./clocks
import ./names
import ./network { Block, CalleeClocks, Clock, NodeId, Program }
import ./problems { Problem }
import ./syntax { BodyId, Name }
import ./types

// Looks up a program's names, with each local where the checks need it. Returns none if it finds a
// problem.
pub fn resolve(written: syntax.Program, edit found: List<Problem>) -> Program? {
  claim if result is some(resolved) {
    resolved.blocks.size == written.blocks.size
      and every block in resolved.blocks { network.is_wired(resolved, block) }
  }

  claim if result is none { found.size > old found.size }

  draft = try names.resolve(written, Map(), edit found)
  moves = moves_in(draft)
  if moves.is_empty() { draft } else { names.resolve(written, moves, edit found) }
}

// `body` is the innermost that has all a name's equations and uses, and `outermost` also has each
// `last` of it. For a port, both are the block's own.
pub data Home { body: BodyId = 0, outermost: BodyId = 0 }

pub type Homes { of_arm_targets: Map<Text, Home> }

pub fn Homes.of(self, name: Name) -> Home { @of_arm_targets.get(name.text) else Home {} }

// The first and the last body that a name is in.
data Extent { first: BodyId, last: BodyId }

// The bodies inside one are numbered right after it, so one that has both ends has all between.
fn Extent.enclosing(self, tree: Tree) -> BodyId {
  var body = @last
  while body > @first and tree[body] is some(nesting) { body = nesting.parent }
  body
}

fn widen(edit extents: Map<Text, Extent>, name: Str, body: BodyId) {
  edit extent = extents.get(name) else return
  extent = Extent { first: min(extent.first, body), last: max(extent.last, body) }
}

pub fn Homes.new(block: syntax.Block, tree: Tree, moves: Moves) -> Homes {
  var extents = Map<Text, Extent>()
  for equation in block.equations {
    if equation.body == 0 { continue }
    extent = Extent { first: equation.body, last: equation.body }
    for name in equation.targets { extents[name.text] = extent }
  }

  if extents.is_empty() { return Homes { of_arm_targets: Map() } }

  for equation in block.equations {
    for name in equation.targets { widen(edit extents, name.text, equation.body) }
  }

  for port in block.inputs + block.outputs { widen(edit extents, port.name.text, 0) }
  for_each_use(block, (name, body) => widen(edit extents, name.text, body))
  for name, body in moves { widen(edit extents, name, body) }

  var homes = Map<Text, Home>()
  for name, extent in extents {
    body = extent.enclosing(tree)
    homes[name] = Home { body, outermost: body }
  }

  for_each_form(block, (form, body) => {
    :recalled(name) = form else return
    edit home = homes.get(name.text) else return
    widen(edit extents, name.text, body)
    home.outermost = extents[name.text].enclosing(tree)
  })

  Homes { of_arm_targets: homes }
}

// How a body defines a name: by an equation, or else by some `arms` of a switch. `name` is in the
// first of the equations.
pub data Definition { name: Name, body: BodyId, switch: Size? = none, arms: List<BodyId> = [] }

pub type Definitions = Map<(BodyId, Text), Definition>

// An equation defines its name in each body from its own out to its outermost. `on_clash` is
// given each name that a body already defines in another way, and then the earlier one.
pub fn Homes.definitions(
  self,
  block: syntax.Block,
  tree: Tree,
  on_clash: fn(Name, Name),
) -> Definitions {
  var all: Definitions = Map()
  for equation in block.equations {
    for name in equation.targets {
      var new = Definition { name, body: equation.body }
      loop {
        key = (new.body, name.text)
        if edit all.get(key) is some(earlier) {
          is_other_arm = new.switch is not none and new.switch == earlier.switch
          if is_other_arm { earlier.arms.append(new.arms) } else { on_clash(name, earlier.name) }
          break
        }

        all[key] = new
        if new.body == @of(name).outermost { break }
        nesting = tree[new.body] else panic("a name's home is around its equations")
        new = Definition { name, body: nesting.parent, switch: nesting.switch, arms: [new.body] }
      }
    }
  }

  all
}

// Where a signal is once it has left each only arm that it can, and its clock there.
pub data TrueHome { body: BodyId, clock: Clock }

pub fn true_home(block: Block, node_clocks: [Clock], signal: NodeId) -> TrueHome {
  // Outside an only arm, a local has the body and the clock of the signal that the switch tests.
  var alike = signal
  while block.is_only_arm[block.signals[alike].body]
      and node_clocks[alike] == block.body_clock(alike)
      and node_clocks[alike] is :when(condition) {
    alike = condition.signal
  }

  TrueHome { body: block.signals[alike].body, clock: node_clocks[alike] }
}

// For some of a block's locals, the body that each has to move to.
pub type Moves = Map<Text, BodyId>

// A signature lists every local as in its true home, but few are really moved there, since that
// takes a copy for each arm on the way: 3 GB for the locals of 3,000 nested switches. The only
// check that can tell is of a `last` with no start, which is judged by its signal's clock.
fn locals_to_move(block: Block) -> List<NodeId> {
  if not block.is_only_arm.has(true) { return [] }
  block.nodes.filter_map(node => {
    :last(value, none) = node.op else return none
    :mention(signal) = block.nodes[value].op else panic("a `last` names a signal")
    if block.is_only_arm[block.signals[signal].body] { signal } else { none }
  })
}

fn moves_in(draft: Program) -> Map<Size, Moves> {
  var moves = Map<Size, Moves>()
  locals = draft.blocks.map(block => locals_to_move(block))
  if locals.all(own => own.is_empty()) { return moves }

  for id, node_clocks in clocks_in(draft) {
    block = draft.blocks[id]
    for local in locals[id] {
      signal = block.signals[local]
      body = true_home(block, node_clocks, local).body
      if body != signal.body { moves.get_or_insert(id, Map())[signal.name] = body }
    }
  }

  moves
}

// The clocks of each block that has any. Unlike the checks, this doesn't ask that a callee passed,
// since one may only pass once its locals have moved.
fn clocks_in(draft: Program) -> CalleeClocks {
  var known: CalleeClocks = Map()
  for id in call_order.unchecked_order(draft) {
    block = draft.blocks[id]
    if call_order.calls_in(block).all(call => known.has(call.callee))
        and types.are_right(draft, block)
        and clocks.infer(draft, block, known) is :agreed(node_clocks) {
      known[id] = node_clocks
    }
  }

  known
}
