// What's known of a block that has passed, and how that's printed.
import ./clock_text
import ./feedback { Feedthrough }
import ./homes
import ./network { Block, Clock, NodeId, Program, Type }

// `types` has an item for each signal, and `clocks` for each node.
pub data Signature {
  block: Size,
  types: List<Type?>,
  clocks: List<Clock>,
  feedthrough: Feedthrough,
}

fn role(block: Block, signal: NodeId) -> Str {
  if signal < block.input_count {
    "in"
  } else if signal < block.ports.size {
    "out"
  } else {
    "local"
  }
}

fn Signature.row(self, program: Program, signal: NodeId) -> List<Text> {
  block = program.blocks[@block]
  type_name: Str = if @types[signal] is some(known) { program.type_name(known) } else { "any" }
  home = homes.true_home(block, @clocks, signal)
  clock = clock_text.describe(program, block, home.clock, tested => @clocks[tested])
  var row: List<Text> = [role(block, signal), block.signals[signal].name, type_name, clock]
  if @feedthrough.get(signal - block.input_count) is some(inputs) and not inputs.is_empty() {
    row.push("needs {inputs.map(input => block.signals[input].name).join(", ")}")
  }

  row
}

fn aligned(rows: [List<Text>]) -> Text {
  var widths = List<Size>(), output = ""
  for row in rows {
    widths.grow_to(row.size, 0)
    for column, cell in row { widths[column] = max(widths[column], cell.size) }
  }

  for row in rows {
    for column, cell in row {
      output.add("  ")
      output.add(if column + 1 < row.size { cell.pad_end(widths[column]) } else { cell + "\n" })
    }
  }

  output
}

pub fn Signature.render(self, program: Program, with_locals: Bool) -> Text {
  block = program.blocks[@block]
  count = if with_locals { block.original_count } else { block.ports.size }
  "block {block.name.text}\n" + aligned(List.filled_by(count, signal => @row(program, signal)))
}
