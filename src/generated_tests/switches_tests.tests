// Tries the whole checker on generated blocks with switches.
import random { Rng }
import ../helpers { report_on }
import ../lexer
import ../problems { Source }
import ./switches_clock_model { Controller, follows }
import ./switches_cycle_model { has_cycle, needs }
import ./switches_gap_model { has_gap }
import ./switches_generator { generate }
import ./switches_relay_generator { relay_of, source }
import ./switches_run_model { run_ticks }
import ./switches_writer { body_text, clock_text, source_of }
import ./terms { Arm, Term, Test, numbers }

// What a signal's row says, but for its role and its type, which is `any` if no value enters it.
fn expected_row(made: Controller, signal: Int) -> Text {
  row: Text = "s{signal} {clock_text(made.listed_clock(signal))}"
  if not made.outputs.has(signal) { return row }
  inputs = numbers(made.inputs.size).filter(input => needs(made, signal, input))
  if inputs.is_empty() { row } else { "{row} needs {inputs.map(input => "s{input}").join(", ")}" }
}

// Compares the checker with the model, and returns its verdicts.
fn compare_with_model(made: Controller, with_calls: Bool) -> List<Text> {
  report = report_on(source_of(made, with_calls))
  kinds = Set.of(report.problems.map(problem => copy problem.kind.name))
  expect kinds.has("clock") == made.has_mismatch()
  expect kinds.has("feedback") == has_cycle(made)
  if not kinds.has("clock") { expect kinds.has("history") == has_gap(made) }
  if not kinds.is_empty() { return kinds.keys() }

  for seed in 0..3 { run_ticks(made, seed) }
  rows = report.signatures[0].render(report.program, true).lines()[1..].map(row => {
    words = row.words().list()
    "{words[1]} {words[3..].join(" ")}"
  })

  expect rows.sorted() == made.signals().map(signal => expected_row(made, signal)).sorted()
  ["passed"]
}

test "agrees with the model of switches" (seed: Int, with_calls: Bool) {
  _ = compare_with_model(generate(seed), with_calls)
}

test "the generated switches meet every verdict often" {
  set_time_limit(120s)
  var counts = Map<Text, Int>()
  for seed in 0..5000 {
    for verdict in compare_with_model(generate(seed), seed % 2 == 0) { counts.increment(verdict) }
  }

  expect counts.keys().sorted() == ["clock", "feedback", "history", "passed"]
  expect counts.all((_, count) => count >= 250)
}

test "agrees with the model on blocks with `last`, which meet every verdict often" {
  set_time_limit(120s)
  var counts = Map<Text, Int>()
  for seed in 0..8000 {
    made = generate(seed, with_last: true)
    for verdict in compare_with_model(made, with_calls: false) { counts.increment(verdict) }
  }

  expect counts.keys().sorted() == ["clock", "feedback", "history", "passed"]
  expect counts.all((_, count) => count >= 250)
}

// The converse doesn't hold. README.md lists that among the refusals.
test "a block with `last` only passes with calls if it passes with them written out" (seed: Int) {
  made = generate(seed, with_last: true)
  called = report_on(source_of(made, with_calls: true))
  if called.problems.is_empty() {
    expect compare_with_model(made, with_calls: true) == ["passed"]
  }
}

// A block that gives one input of `body` a gap, on the first tick of the first `depth` conditions
// of its clock. It merges one output up to `covered` conditions, and there covers it with a `->`.
fn around_body(
  made: Controller,
  body: Str,
  input: Int,
  depth: Int,
  output: Int,
  covered: Int,
) -> Text {
  var text = "block caller() returns (y: Mode) \{\n"
  for at in numbers(made.inputs.size) {
    clock = made.clock_of(at, 0)
    var value = "A"
    for level in 0..=clock.size {
      if at == input and level == depth { value = "pre ({value})" }
      if clock.get(level) is some(test) { value.add(" {clock_text([test])}") }
    }

    text.add("s{at} = {value};\n")
  }

  clock = made.clock_of(output, 0)
  var value = "s{output}"
  for level in reverse 0..=clock.size {
    if level == covered { value = "A -> {value}" }
    test = clock.get(level - 1) else continue
    arms = "{test.cases_text()} => {value}, {test.opposite().cases_text()} => A"
    value = "merge s{test.signal} \{ {arms} }"
  }

  "{text}y = {value};\n{body}}\n"
}

fn verdict_on(text: Str) -> Text {
  Set.of(report_on(text).problems.map(problem => copy problem.kind.name)).keys().join(" ")
}

test "a gap gets through a call just if it gets through the callee's switches, written out" {
  set_time_limit(120s)
  var counts = Map<Text, Int>()
  for seed in 0..1000 {
    made = generate(seed)
    callee = source_of(made)
    if not report_on(callee).problems.is_empty() { continue }
    call = "{made.outputs.map(at => "s{at}").join(", ")} = made(s0, s1, s2, s3);"
    for output in made.outputs {
      for input in numbers(made.inputs.size) {
        for depth in 0..=made.clock_of(input, 0).size {
          covered = (seed + input) % (made.clock_of(output, 0).size + 1)
          called = around_body(made, call, input, depth, output, covered)
          written = around_body(made, body_text(made, 0, false), input, depth, output, covered)
          verdict = verdict_on(written + callee)
          expect verdict_on(called + callee) == verdict
          counts.increment(verdict)
        }
      }
    }
  }

  expect counts.keys().sorted() == ["", "history"]
  expect counts.all((_, count) => count >= 500)
}

test "a `pre` that's handed from switch to switch gets the model's verdict, also through a call" {
  set_time_limit(120s)
  var counts = Map<Text, Int>()
  for seed in 0..1500 {
    relay = relay_of(seed, :previous(:signal(source)))
    verdict = compare_with_model(relay.made, with_calls: false).join(" ")
    counts.increment(verdict)
    for from in 1..relay.stages.size {
      for to in from + 1..=relay.stages.size {
        expect verdict_on(relay.with_call(from, to)) == verdict.trim_prefix("passed")
      }
    }
  }

  expect counts.keys().sorted() == ["history", "passed"]
  expect counts.all((_, count) => count >= 300)
}

test "a `last` that's handed on gets the model's verdict, also in a call on its signal's ticks" {
  set_time_limit(120s)
  var counts = Map<Text, Int>()
  for seed in 0..1500 {
    relay = relay_of(seed, :last(source, []))
    clocks = numbers(relay.stages.size + 1).map(at => relay.made.clock_of(source + at, 0))
    verdict = compare_with_model(relay.made, with_calls: false).join(" ")
    for from in 1..relay.stages.size {
      for to in from + 1..=relay.stages.size {
        may_be_refused = clocks[from..to + 1].any(clock => not follows(clocks[0], clock))
        if may_be_refused and verdict == "passed" { continue }
        expect verdict_on(relay.with_call(from, to)) == verdict.trim_prefix("passed")
        counts.increment(verdict)
      }
    }
  }

  expect counts.keys().sorted() == ["history", "passed"]
  expect counts.all((_, count) => count >= 1000)
}

test "a damaged switch is reported, and each block is accounted for" (
  seed: Int,
  with_calls: Bool,
  with_last: Bool,
) {
  var rng = random.new(seed)
  text = source_of(generate(seed, with_last), with_calls)
  tokens = lexer.tokenize(0, text.cut_text("type Mode").0)
  for _ in 0..20 {
    cut = tokens[rng.below(tokens.size)]
    keeps_kind = rng.chance(0.8)
    patch =
      rng.choice(tokens.filter(token => token.kind == cut.kind or not keeps_kind)) else continue
    damaged =
      "{text[..cut.span.start]} {text[patch.span.start..patch.span.end]} {text[cut.span.end..]}"
    report = report_on(damaged)
    expect report.problems.is_empty() == (report.signatures.size == text.count("block "))
    for problem in report.problems {
      expect problem.render([Source("a", damaged.bytes)]).starts_with("a:")
    }
  }
}

// A term that would be right if its arm could read `signal`, which exists when `test` holds.
fn using(signal: Int, test: Test, otherwise: Term, edit rng: Rng) -> Term {
  alike = Term.sample(:signal(test.signal), test)
  var term = Term.signal(signal)
  for _ in 0..rng.below(3) {
    term = match rng.below(5) {
      0 => :apply(:equal, [term, alike])
      1 => :apply(:equal, [alike, term])
      2 => :initialize(alike, term)
      3 => :last(0, [term])
      else => :previous(term)
    }
  }

  rest = test.opposite()
  :merge(test.signal, [Arm { test, term }, Arm { test: rest, term: :sample(otherwise, rest) }])
}

test "a signal that an arm can't read gets just that report, with its true clock" {
  set_time_limit(120s)
  var tried = 0
  for seed in 0..600 {
    var rng = random.new(seed)
    made = generate(seed)
    if made.has_mismatch() { continue }
    for at, equation in made.equations {
      body = equation.body
      arm = made.body_clock(body)
      if equation.term is :sample(_, _) { continue }
      signal = rng.choice(made.signals().filter(each => {
        made.owner(each, body) == 0 and made.reaches(each, 0) and not made.may_use(each, body)
      })) else continue

      clock = made.clock_of(signal, 0)
      test = clock[clock.size - 1]
      if not made.may_use(test.signal, body) or made.clock_of(test.signal, body) != arm { continue }

      var wrong = copy made
      wrong.equations[at].term = using(signal, test, equation.term, edit rng)
      report = report_on(source_of(wrong, with_calls: rng.chance(0.5)))
      found = report.problems.filter(problem => problem.kind is :clock)
      expect found.map(problem => copy problem.message.cut(',').0)
        == ["`s{signal}` has to exist on every tick of this arm"]
      expect found[0].labels[0].text == "exists {clock_text(clock)}"
      tried += 1
    }
  }

  expect tried >= 1000
}
