// Puts mistakes into generated programs whose clocks are right. Each has to get just one report.
import random { Rng }
import ./generated { Arm, Block, Term, Test }
import ./helpers { report_on }
import ./modes { numbers }
import ./modes_generated
import ./written

fn is_itself(term: Term) -> Term { :apply(:equal, [term, term]) }

// Has an equation combine a condition, a sampling on it, and others of that clock, in any order.
fn spoiled(block: Block, target: Int, edit rng: Rng) -> Term? {
  own = block.signals[target]
  term = try own.term
  alike = numbers(block.signals.size).filter(at => block.signals[at].clock == own.clock)
  signal = try rng.choice(alike.filter(at => block.signals[at].sort.case_count > 0))
  test = Test { signal, sort: block.signals[signal].sort, cases: [0] }
  var operands: List<Term> = [
    term,
    :signal(signal),
    :signal(alike[rng.below(alike.size)]),
    :sample(:signal(alike[rng.below(alike.size)]), test),
  ]
  rng.shuffle(edit operands)
  var wrong = is_itself(operands[0])
  for operand in operands[1..] { wrong = :apply(:both, [wrong, is_itself(operand)]) }
  Term.apply(:choose, [wrong, term, term])
}

// The left side of the equation that each clock mismatch is in.
fn blamed_in(text: Str) -> List<Text> {
  report_on(text).problems.filter(problem => problem.kind is :clock).map(problem => {
    line = text[..problem.span.end].lines().last() else panic("a span isn't empty")
    copy line.cut('=').0.trim()
  })
}

fn shuffled(text: Str, edit rng: Rng) -> Text {
  var lines = List<Str>()
  for run in text.lines().chunks_by(line => line.starts_with("  ")) {
    start = lines.size
    lines.extend(run)
    if run[0].starts_with("  ") { rng.shuffle(edit lines[start..]) }
  }

  lines.join("\n")
}

test "an equation whose operands disagree is blamed once, and only an unrelated one beside it" {
  set_time_limit(120s)
  var tried = 0
  for seed in 0..3000 {
    var rng = random.new(seed), blocks = generated.generate(seed, is_sloppy: false)
    target = rng.below(blocks[2].signals.size)
    blocks[2].signals[target].term = spoiled(blocks[2], target, edit rng) else continue
    text = written.source_of(blocks)
    if report_on(text).signatures.size < 2 { continue }
    expect blamed_in(shuffled(text, edit rng)) == ["s{target}"]

    both: Text = "{text.trim_suffix("}\n")}  t = true;\n  u = (t when t) and t;\n}\n"
    expect blamed_in(shuffled(both, edit rng)).sorted() == ["s{target}", "u"]
    tried += 1
  }

  expect tried >= 1000
}

// A term that would be right if its arm could read `signal`, which exists when `test` holds.
fn using(signal: Int, test: Test, otherwise: Term, edit rng: Rng) -> Term {
  alike = Term.sample(:signal(test.signal), test)
  var term = Term.signal(signal)
  for _ in 0..rng.below(3) {
    term = match rng.below(5) {
      0 => :apply(:equal, [term, alike])
      1 => :apply(:equal, [alike, term])
      2 => :initialize(alike, term)
      3 => :last(0, [term])
      else => :previous(term)
    }
  }

  rest = Test { ..test, cases: numbers(3).filter(case => not test.cases.has(case)) }
  :merge(test.signal, [Arm { test, term }, Arm { test: rest, term: :sample(otherwise, rest) }])
}

test "a signal that an arm can't read gets just that report, with its true clock" {
  set_time_limit(120s)
  var tried = 0
  for seed in 0..600 {
    var rng = random.new(seed)
    made = modes_generated.generate(seed)
    if made.has_mismatch() { continue }
    for at, equation in made.equations {
      body = equation.body
      arm = made.body_clock(body)
      if equation.term is :sample(_, _) { continue }
      signal = rng.choice(made.signals().filter(each => {
        made.owner(each, body) == 0 and made.reaches(each, 0) and not made.may_use(each, body)
      })) else continue

      clock = made.clock_of(signal, 0)
      test = clock[clock.size - 1]
      if not made.may_use(test.signal, body) or made.clock_of(test.signal, body) != arm { continue }

      var wrong = copy made
      wrong.equations[at].term = using(signal, test, equation.term, edit rng)
      report = report_on(modes_generated.source_of(wrong, with_calls: rng.chance(0.5)))
      found = report.problems.filter(problem => problem.kind is :clock)
      expect found.map(problem => copy problem.message.cut(',').0)
        == ["`s{signal}` has to exist on every tick of this arm"]
      expect found[0].labels[0].text == "exists {modes_generated.clock_text(clock)}"
      tried += 1
    }
  }

  expect tried >= 1000
}
