import ./helpers { in_block, report_on }

const equations = """
  y = x;
  on = x when m is not Off;
  standby = x when m is Standby;
  active = x when m is Active;
  e = c when m is Active;
  deep = x when m is Active when e;
  other = x when c;
  """

// The signals that are known to exist on a tick when one of two does.
fn existing_with(a: Str, b: Str) -> Text {
  report = report_on(in_block(equations))
  block = report.program.blocks[0]
  tree = ClockTree(block, report.signatures[0].clocks)
  ids = Map.of(block.signals, signal => (signal.name, signal.original))
  known = tree.either(Known { node: ids[a] }, Known { node: ids[b] })
  defined = block.signals[block.input_count..]
  defined.filter(signal => tree.exists(known, signal.original)).map(signal => signal.name).join(" ")
}

test "a signal exists on the ticks of either of two clocks if it does on those of each" {
  expect existing_with("deep", "deep") == "y on active e deep"
  expect existing_with("deep", "active") == "y on active e"
  expect existing_with("standby", each("active", "deep", "on")) == "y on"
  expect existing_with(each("on", "deep", "y"), "other") == "y"
}
