import ./generated_tests/calls_generator { generate }
import ./generated_tests/calls_writer { source_of }
import ./helpers { report_on }

test "demands that are taken back leave no trace" (seed: Int, pairs: List<(u8, u8)>) {
  report = report_on(source_of(generate(seed, is_sloppy: false)))
  block = report.program.blocks[0]
  demands = clock_rules.demands_in(block, Map())
  half = demands.size / 2
  var solver = solve(block, demands[..half])
  mark = solver.mark()
  for (a, b) in pairs {
    (node, other) = (Int(a) % block.nodes.size, Int(b) % block.nodes.size)
    _ = solver.meet(Demand { owner: node, node, term: :like(other), reason: :own_clock })
  }

  solver.undo(mark)
  for demand in demands[half..] { expect solver.meet(demand) }
  expect solver.clocks() == solve(block, demands).clocks()
}
