// Tries the whole checker on generated blocks with switches.
import ./helpers { report_on }
import ./modes { Controller }
import ./modes_generated { clock_text, generate, source_of }

// What a signal's row says, but for its role and its type, which is `any` if no value enters it.
fn expected_row(made: Controller, signal: Int) -> Text {
  "s{signal} {clock_text(made.listed_clock(signal))}"
}

// Compares the checker with the model, and returns its verdicts.
fn compare_with_model(made: Controller, with_calls: Bool) -> List<Text> {
  report = report_on(source_of(made, with_calls))
  kinds = Set.of(report.problems.map(problem => copy problem.kind.name))
  expect kinds.has("clock") == made.has_mismatch()
  if not kinds.is_empty() { return kinds.keys() }

  rows = report.signatures[0].render(report.program, true).lines()[1..].map(row => {
    words = row.cut_text("needs").0.words().list()
    "{words[1]} {words[3..].join(" ")}"
  })

  expect rows.sorted() == made.signals().map(signal => expected_row(made, signal)).sorted()
  ["passed"]
}

test "agrees with the model of switches" (seed: Int, with_calls: Bool) {
  _ = compare_with_model(generate(seed), with_calls)
}

test "the generated switches meet every verdict often" {
  set_time_limit(120s)
  var counts = Map<Text, Int>()
  for seed in 0..5000 {
    for verdict in compare_with_model(generate(seed), seed % 2 == 0) { counts.increment(verdict) }
  }

  expect counts.keys().sorted() == ["clock", "feedback", "history", "passed"]
  expect counts.all((_, count) => count >= 250)
}
