// Tries the whole checker on generated programs with calls.
import random { Rng }
import ../checker { Report, check_program }
import ../helpers { report_on }
import ../network { Program }
import ../problems { Kind, Source }
import ../signatures { Signature }
import ./calls_chain_generator {
  Step, block_of, caller_of, chains_from, contexts_for, deepest, level_after,
}
import ./calls_generator { Block, Signal, generate }
import ./calls_model { Claimed }
import ./calls_writer { Style, source_of }
import ./running { Accident }
import ./terms { Arm, Sort, Term, Test, numbers }

test "a program whose types, clocks and merges are right is never refused for them" (seed: Int) {
  for problem in report_on(source_of(generate(seed, is_sloppy: false))).problems {
    expect problem.kind is :feedback | :history
  }
}

test "the order of equations doesn't change the signatures" (seed: Int, is_sloppy: Bool) {
  text = source_of(generate(seed, is_sloppy))
  runs = text.lines().chunks_by(line => line.starts_with("  ")).map(run => {
    if run[0].starts_with("  ") { run.reversed().join("\n") } else { run.join("\n") }
  })

  expect report_on(runs.join("\n")).listing(false) == report_on(text).listing(false)
}

// The signatures, and each problem's place and message.
fn findings_in(bytes: [u8]) -> List<Text> {
  sources = [Source("a", bytes)]
  report = check_program(sources)
  report.problems.map(problem => copy problem.render(sources).lines()[0]) + [report.listing(true)]
}

test "line ends, and comments in any encoding, change no finding" (seed: Int, comment: List<u8>) {
  text = source_of(generate(seed, is_sloppy: true))
  var rng = random.new(seed), saved = List<u8>()
  for line in text.lines() {
    saved.extend(line)
    if rng.chance(0.5) {
      saved.extend("//")
      saved.append(comment.filter(byte => byte is not '\r' | '\n'))
    }

    saved.extend(["\n", "\r\n", "\r"][rng.below(3)])
  }

  expect findings_in(saved) == findings_in(text.bytes)
}

test "damaged input is reported, and each block is accounted for" (
  seed: Int,
  cut: u16,
  cut_size: u8,
  patch: u16,
  style: Style,
) {
  words = source_of(generate(seed, is_sloppy: true), style).split(' ').list()
  at = Int(cut) % words.size
  kept = words[..at].join(" ") + " " + words[Int(patch) % words.size] + " "
  sources = [Source("a", (kept + words[min(at + cut_size % 4, words.size)..].join(" ")).bytes)]
  report = check_program(sources)
  for problem in report.problems { expect problem.render(sources).starts_with("a:") }
  expect report.problems.is_empty() == (report.signatures.size == 3)
}

// The generator's signal 3 is named s3.
fn number_of(name: Str) -> Int { name[1..].to_int() else panic("not a generated name") }

fn sort_named(name: Str) -> Sort {
  Sort.from_name(name.lower_ascii()) else panic("no such type")
}

fn claimed_sorts(program: Program, signature: Signature) -> List<Sort?> {
  var sorts = List<Sort?>.filled(signature.types.size, none)
  for at, signal in program.blocks[signature.block].signals {
    sorts[number_of(signal.name)] =
      signature.types[at].map(known => sort_named(program.type_name(known)))
  }

  sorts
}

fn claimed_clocks(report: Report) -> Claimed {
  var claimed: Claimed = List.filled(report.program.blocks.size, [])
  for signature in report.signatures {
    signals = report.program.blocks[signature.block].signals.map(signal => number_of(signal.name))
    claimed[signature.block] = List.filled(signals.size, none)
    for at, clock in signature.clocks[..signals.size] {
      :when(condition) = clock else continue
      cases = condition.cases.map(case => Int(case))
      sort = sort_named(report.program.enumerations[condition.enumeration].name)
      claimed[signature.block][signals[at]] = Test {
        signal: signals[condition.signal],
        sort,
        cases,
      }
    }
  }

  claimed
}

// The kinds of the problems that are inside a block.
fn kinds_in(report: Report, id: Int) -> List<Kind> {
  starts = report.program.blocks.map(block => block.name.span.start)
  report.problems
    .filter(problem => starts.find_last_where(start => start <= problem.span.start) == id)
    .map(problem => problem.kind)
}

// Compares the checker with the model on each block of one program, and returns its verdicts.
fn compare_with_model(blocks: [Block]) -> List<Text> {
  report = report_on(source_of(blocks))
  claimed = claimed_clocks(report)
  var verdicts = List<Text>()
  for id, block in blocks {
    if block.calls.any(call => claimed[call.callee].is_empty()) { continue }
    kinds = kinds_in(report, id)
    verdicts.append(kinds.map(kind => copy kind.name))

    expect kinds.is_empty() == report.signatures.any(signature => signature.block == id)
    if kinds.has(:typing) { continue }

    expansion = calls_model.expand(blocks, id, claimed)
    expect kinds.has(:feedback) == expansion.has_cycle()
    if not kinds.has(:clock) { expect kinds.has(:history) == expansion.has_gap() }

    signature = report.signatures.first_where(each => each.block == id) else continue
    verdicts.push(if block.calls.is_empty() { "passed" } else { "passed with calls" })
    calls_model.check_types(blocks, id, claimed_sorts(report.program, signature))
    for at, signal in block.signals {
      if signal.is_declared { expect claimed[id][at] == signal.clock }
    }

    for run in 0..3 { expansion.run(claimed, run) }
    inputs = block.with_role(:input)
    for at, output in block.with_role(:output) {
      needed = expansion.needed_by(output)
      expect signature.feedthrough[at].map(input => inputs[input])
        == inputs.filter(input => needed.has(input))
    }
  }

  verdicts
}

test "agrees with the model, and nothing that passes goes wrong when it runs" (
  seed: Int,
  is_sloppy: Bool,
) {
  _ = compare_with_model(generate(seed, is_sloppy))
}

test "the generated programs meet every verdict often" {
  set_time_limit(120s)
  var counts = Map<Text, Int>()
  for seed in 0..10_000 {
    for verdict in compare_with_model(generate(seed, seed % 2 == 0)) { counts.increment(verdict) }
  }

  for verdict in [
    "passed", "passed with calls", "typing", "clock", "merge", "feedback", "history",
  ] {
    expect counts[verdict] >= 500
  }
}

// Makes about half of the right sides the start of a `last`, of any signal of the same type.
fn with_lasts(take blocks: List<Block>, seed: Int) -> List<Block> {
  var rng = random.new(seed)
  for edit block in blocks {
    sorts = block.signals.map(signal => signal.sort)
    for edit signal in block.signals {
      term = signal.term else continue
      alike = numbers(sorts.size).filter(at => sorts[at] == signal.sort)
      if rng.chance(0.5) {
        signal.term = :last(alike[rng.below(alike.size)], [copy term])
      }
    }
  }

  blocks
}

// For each block that passes, the clocks of its signals.
fn inferred_clocks(blocks: [Block]) -> Map<Size, List<network.Clock>> {
  Map.of(report_on(source_of(blocks)).signatures, signature => {
    (signature.block, copy signature.clocks[..blocks[signature.block].signals.size])
  })
}

test "naming signals in `last` changes no inferred clock, and agrees with the model" {
  set_time_limit(120s)
  var compared = 0
  for seed in 0..1000 {
    plain = generate(seed, is_sloppy: false)
    recalling = with_lasts(plain, seed)
    expect not compare_with_model(recalling).has("clock")
    before = inferred_clocks(plain)
    for id, after in inferred_clocks(recalling) {
      expect before.get(id) == after
      compared += 1
    }
  }

  expect compared >= 500
}

test "agrees with the model on every short chain of steps from a `pre`" {
  set_time_limit(120s)
  var counts = Map<Text, Int>()
  for level in 0..=deepest {
    for steps in chains_from(level, 5) {
      block = block_of(level, [List.filled(1, Step.delay) + steps])
      for verdict in compare_with_model([block]) { counts.increment(verdict) }
    }
  }

  expect counts.keys().sorted() == ["history", "passed"]
  expect counts.all((_, count) => count >= 500)
}

test "agrees with the model on a gap that takes two short routes through a block" {
  set_time_limit(120s)
  level = each(0..=2)
  routes = chains_from(level, 2)
  var counts = Map<Text, Int>()
  for at, first in routes {
    end = level_after(level, first)
    for second in routes[at..].filter(route => level_after(level, route) == end) {
      callee = block_of(level, [first, second])
      if compare_with_model([callee]) != ["passed"] { continue }
      for context in contexts_for(level, end) {
        verdicts = compare_with_model([callee, caller_of(level, end, context)])
        counts.increment(verdicts[1])
      }
    }
  }

  expect counts.keys().sorted() == ["history", "passed with calls"]
  expect counts.all((_, count) => count >= 100)
}

test "a problem points at the sort of thing that it's about" (seed: Int, style: Style) {
  text = source_of(generate(seed, is_sloppy: true), style)
  for problem in report_on(text).problems {
    shown = text[problem.span.start..problem.span.end]
    expect shown.count("(") == shown.count(")") and shown.count("\{") == shown.count("}")
    expect not shown.is_blank() and not shown.contains(";")
    if problem.kind is :history { expect shown.starts_with("pre ") }
    if problem.kind is :feedback { expect problem.message.starts_with("`{shown}` needs") }
    if problem.message.starts_with("no arm") { expect shown.starts_with("merge ") }
  }
}

// Whether a call's result is an operand or an argument.
fn has_inner_call(block: network.Block) -> Bool {
  block.nodes.any(node => {
    node.op is not :defined(_) and node.op.operands().any(id => block.nodes[id].op is :result(_, _))
  })
}

// The model only knows calls that are whole equations, so this carries its verdicts over.
test "nesting calls and their arguments changes no verdict and no signature" {
  set_time_limit(120s)
  var passed_with_inner_calls = 0
  for seed in 0..10_000 {
    blocks = generate(seed, is_sloppy: seed % 2 == 0)
    plain = report_on(source_of(blocks))
    nested = report_on(source_of(blocks, Style { is_bare: true, is_nested: true }))
    expect nested.listing(false) == plain.listing(false)
    for id in 0..blocks.size {
      expect Set.of(kinds_in(nested, id)) == Set.of(kinds_in(plain, id))
    }

    passed_with_inner_calls += nested.signatures.count(
      signature => has_inner_call(nested.program.blocks[signature.block])
    )
  }

  expect passed_with_inner_calls >= 500
}

test "a run notices each accident" {
  test = Test { signal: 0, cases: [0] }
  wrong: List<(Term, Accident)> = [
    (:sample(:signal(0), test), :wrong_presence),
    (:merge(0, [Arm { test, term: :literal(:mode, 0) }]), :not_one_arm),
    (:signal(1), :cycle),
    (:apply(:add, [:signal(0), :signal(0)]), :wrong_type),
    (:initialize(:literal(:mode, 0), :previous(:previous(:signal(0)))), :undefined_output),
  ]
  claimed: Claimed = [[none, none]]
  for (term, accident) in wrong {
    input = Signal { role: :input, clock: none }
    output = Signal { role: :output, clock: none, term }
    blocks = [Block { port_count: 2, signals: [input, output] }]
    var noticed: Accident? = none
    calls_model.check_types(blocks, 0, [Sort.mode, Sort.mode]) catch e { noticed = e }
    calls_model.expand(blocks, 0, claimed).run(claimed, 0) catch e { noticed = e }
    expect noticed == accident
  }
}

fn is_itself(term: Term) -> Term { :apply(:equal, [term, term]) }

// Has an equation combine a condition, a sampling on it, and others of that clock, in any order.
fn spoiled(block: Block, target: Int, edit rng: Rng) -> Term? {
  own = block.signals[target]
  term = try own.term
  alike = numbers(block.signals.size).filter(at => block.signals[at].clock == own.clock)
  signal = try rng.choice(alike.filter(at => block.signals[at].sort.case_count > 0))
  test = Test { signal, sort: block.signals[signal].sort, cases: [0] }
  var operands: List<Term> = [
    term,
    :signal(signal),
    :signal(alike[rng.below(alike.size)]),
    :sample(:signal(alike[rng.below(alike.size)]), test),
  ]
  rng.shuffle(edit operands)
  var wrong = is_itself(operands[0])
  for operand in operands[1..] { wrong = :apply(:both, [wrong, is_itself(operand)]) }
  Term.apply(:choose, [wrong, term, term])
}

// The left side of the equation that each clock mismatch is in.
fn blamed_in(text: Str) -> List<Text> {
  report_on(text).problems.filter(problem => problem.kind is :clock).map(problem => {
    line = text[..problem.span.end].lines().last() else panic("a span isn't empty")
    copy line.cut('=').0.trim()
  })
}

fn shuffled(text: Str, edit rng: Rng) -> Text {
  var lines = List<Str>()
  for run in text.lines().chunks_by(line => line.starts_with("  ")) {
    start = lines.size
    lines.extend(run)
    if run[0].starts_with("  ") { rng.shuffle(edit lines[start..]) }
  }

  lines.join("\n")
}

test "an equation whose operands disagree is blamed once, and only an unrelated one beside it" {
  set_time_limit(120s)
  var tried = 0
  for seed in 0..3000 {
    var rng = random.new(seed), blocks = generate(seed, is_sloppy: false)
    target = rng.below(blocks[2].signals.size)
    blocks[2].signals[target].term = spoiled(blocks[2], target, edit rng) else continue
    text = source_of(blocks)
    if report_on(text).signatures.size < 2 { continue }
    expect blamed_in(shuffled(text, edit rng)) == ["s{target}"]

    both: Text = "{text.trim_suffix("}\n")}  t = true;\n  u = (t when t) and t;\n}\n"
    expect blamed_in(shuffled(both, edit rng)).sorted() == ["s{target}", "u"]
    tried += 1
  }

  expect tried >= 1000
}
