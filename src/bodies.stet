// How a block's bodies nest: its own, and those of its switches' arms.
import ./syntax { BodyId, Form, Name }

// `switch` is the one that the body is an arm of, which stands in `parent`.
pub data Nesting { switch: Size, parent: BodyId }

// Has an item for each body, which is none for the block's own.
pub type Tree = List<Nesting?>

pub fn tree_of(block: syntax.Block) -> Tree {
  var tree: Tree = List.filled(1 + block.switches.sum(switch => switch.arms.size), none)
  for at, switch in block.switches {
    for arm in switch.arms { tree[arm.body] = Nesting { switch: at, parent: switch.body } }
  }

  tree
}

fn for_each_form(block: syntax.Block, visit: fn(Form, BodyId)) {
  var start: Size = 0
  for equation in block.equations {
    for expression in block.expressions[start..equation.value + 1] {
      visit(expression.form, equation.body)
    }

    start = equation.value + 1
  }
}

// Visits each name that's tested or read, which needn't be a signal's. The switches come first.
// Being recalled by a `last` isn't a use.
pub fn for_each_use(block: syntax.Block, visit: fn(Name, BodyId)) {
  for switch in block.switches { visit(switch.signal, switch.body) }

  for_each_form(block, (form, body) => match form {
    :named(name) | :merge(name, _) => visit(name, body)
    :sample(_, condition) => visit(condition.signal, body)
    else => {}
  })

  for port in block.inputs + block.outputs {
    if port.clock is some(:when(condition)) { visit(condition.signal, 0) }
  }
}

// A name's home is the innermost body that has all its equations and uses. A port's is the block's.
pub type Homes { of_arm_targets: Map<Text, BodyId>, around_lasts: Map<Text, BodyId> }

pub fn Homes.of(self, name: Name) -> BodyId { @of_arm_targets.get(name.text) else 0 }

// The innermost body that also has each `last` of a name. The signal has to be able to leave its
// arms as far as that, but keeps its home, and so the clock that's listed for it.
pub fn Homes.outermost(self, name: Name) -> BodyId { @around_lasts.get(name.text) else @of(name) }

// The first and the last body that a name is in.
data Extent { first: BodyId, last: BodyId }

// The bodies inside one are numbered right after it, so one that has both ends has all between.
fn Extent.enclosing(self, tree: Tree) -> BodyId {
  var body = @last
  while body > @first and tree[body] is some(nesting) { body = nesting.parent }
  body
}

fn widen(edit extents: Map<Text, Extent>, name: Str, body: BodyId) {
  edit extent = extents.get(name) else return
  extent = Extent { first: min(extent.first, body), last: max(extent.last, body) }
}

// For some names, a body that counts as using them.
pub type Uses = Map<Text, BodyId>

pub fn Homes.new(block: syntax.Block, tree: Tree, implied: Uses) -> Homes {
  var extents = Map<Text, Extent>(), homes = Map<Text, BodyId>()
  for equation in block.equations {
    if equation.body == 0 { continue }
    extent = Extent { first: equation.body, last: equation.body }
    for name in equation.targets { extents[name.text] = extent }
  }

  for equation in block.equations {
    for name in equation.targets { widen(edit extents, name.text, equation.body) }
  }

  for port in block.inputs + block.outputs { widen(edit extents, port.name.text, 0) }
  for name, body in implied { widen(edit extents, name, body) }
  if not extents.is_empty() {
    for_each_use(block, (name, body) => widen(edit extents, name.text, body))
  }

  for name, extent in extents { homes[name] = extent.enclosing(tree) }

  var around_lasts = Map<Text, BodyId>()
  for_each_form(block, (form, body) => {
    :recalled(name) = form else return
    widen(edit extents, name.text, body)
    if extents.get(name.text) is some(extent) { around_lasts[name.text] = extent.enclosing(tree) }
  })

  Homes { of_arm_targets: homes, around_lasts }
}

// How a body defines a name: by an equation, or else by some `arms` of a switch. `name` is in the
// first of the equations.
pub data Definition { name: Name, body: BodyId, switch: Size? = none, arms: List<BodyId> = [] }

pub type Definitions = Map<(BodyId, Text), Definition>

// An equation defines its name in each body from its own out to its outermost. `on_clash` is
// given each name that a body already defines in another way, and then the earlier one.
pub fn definitions_in(
  block: syntax.Block,
  tree: Tree,
  homes: Homes,
  on_clash: fn(Name, Name),
) -> Definitions {
  var all: Definitions = Map()
  for equation in block.equations {
    for name in equation.targets {
      var new = Definition { name, body: equation.body }
      loop {
        key = (new.body, name.text)
        if edit all.get(key) is some(earlier) {
          is_other_arm = new.switch is not none and new.switch == earlier.switch
          if is_other_arm { earlier.arms.append(new.arms) } else { on_clash(name, earlier.name) }
          break
        }

        all[key] = new
        if new.body == homes.outermost(name) { break }
        nesting = tree[new.body] else panic("a name's home is around its equations")
        new = Definition { name, body: nesting.parent, switch: nesting.switch, arms: [new.body] }
      }
    }
  }

  all
}
