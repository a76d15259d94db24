// Writes a generated program with calls as source text.
import ./calls_generator { Block, Call, Role }
import ./terms { Arm, Operator, Term, Test }

// `Gear` is there so that `Mode` isn't the only type that's declared, or the first.
const declarations = "type Gear = Low | High; type Mode = A | B | C; "
  + "const start = B; const yes = true; const limit = -3; const gain = 0.8;\n"

// One condition is spelled in different ways, as `variety` chooses.
fn test_text(test: Test, variety: Int) -> Text {
  backward = Test { ..test, cases: test.cases.reversed() }
  match variety % 3 {
    0 => "when s{test.signal} is not {test.opposite().cases_text()}"
    1 if test.sort is :bool and test.cases == [0] => "when s{test.signal}"
    1 if test.sort is :bool => "when not s{test.signal}"
    else => "when s{test.signal} is {backward.cases_text()}"
  }
}

// The rows of README.md's table of expressions, from the loosest to the tightest.
type Level = sampled | initialized | either | both | inverted | compared | sum | product | tight

// An operator's own level, and the least that its left and right operands may have.
table levels(operator: Operator) -> (Level, Level, Level) {
  :either                         => (:either, :either, :both)
  :both                           => (:both, :both, :inverted)
  :invert                         => (:inverted, :inverted, :inverted)
  :add or :subtract               => (:sum, :sum, :product)
  :multiply or :divide or :modulo => (:product, :product, :tight)
  :negate                         => (:tight, :tight, :tight)
  :to_int or :to_real or :choose  => (:tight, :sampled, :sampled)
  else                            => (:compared, :sum, :sum)
}

pub data Style {
  is_bare: Bool = false,    // It only has the parentheses that it needs.
  is_nested: Bool = false,  // Calls are inside expressions, and expressions inside calls.
}

fn mentions_in(term: Term) -> List<Int> {
  match term {
    :signal(signal) => [signal]
    // A condition counts twice, so that it keeps its name.
    :sample(_, Test { signal, .. }) | :merge(signal, _) =>
      [signal] + term.parts().flat_map(part => mentions_in(part))
    else => term.parts().flat_map(part => mentions_in(part))
  }
}

// The arguments and results of calls that can be written in the one place that reads them.
fn nestable(blocks: [Block], block: Block) -> Set<Int> {
  var readers = List.filled(block.signals.size, List<Int>()), nested = Set<Int>()
  for reader, signal in block.signals {
    if signal.term is some(term) {
      for other in mentions_in(term) { readers[other].push(reader) }
    }
  }

  for call in block.calls {
    callee = blocks[call.callee]
    ports = callee.signals[..callee.port_count]
    for at, port in ports {
      if ports.any(other => other.clock?.signal == at) { continue }
      fits = match readers[call.first + at][..] {
        [] => port.role is :input
        // An earlier local might be one of this call's own arguments.
        [reader] => callee.with_role(:output) == [at]
          and (reader < block.port_count or reader >= call.first + ports.size)
        else => false
      }

      if fits { nested.add(call.first + at) }
    }
  }

  nested
}

// `is_open` means that it ends with an `else` branch, which would take in an operator after it.
data Phrase { text: Text, level: Level = :tight, is_open: Bool = false }

type Writer { style: Style, blocks: [Block], block: read Block, nested: Set<Int> }

fn Writer.operand(self, term: Term, least: Level, is_followed: Bool = false) -> Phrase {
  phrase = @phrase(term)
  is_needed = Int(phrase.level) < Int(least) or (is_followed and phrase.is_open)
  is_harmless = term is not :literal(_, _) | :signal(_)
  if is_needed or (is_harmless and not @style.is_bare) { return Phrase { text: "({phrase.text})" } }
  phrase
}

fn Writer.text(self, term: Term) -> Text { @operand(term, :sampled).text }

fn Writer.ending_in(self, start: Str, last: Term, least: Level, level: Level) -> Phrase {
  end = @operand(last, least)
  Phrase { text: "{start} {end.text}", level, is_open: end.is_open }
}

fn Writer.apply(self, operator: Operator, operands: [Term]) -> Phrase {
  (level, left, right) = levels(operator)
  match operands {
    [a] if operator is :to_int | :to_real => Phrase { text: "{operator.spelling}({@text(a)})" }
    [a] => @ending_in(operator.spelling, a, right, level)
    [a, b] => @ending_in("{@operand(a, left, true).text} {operator.spelling}", b, right, level)
    [a, b, c] => Phrase {
      ..@ending_in("if {@text(a)} then {@text(b)} else", c, :initialized, level),
      is_open: true,
    }
    else => panic("an operator has up to three operands")
  }
}

fn Writer.arm(self, arm: Arm) -> Text { "{arm.test.cases_text()} => {@text(arm.term)}" }

fn Writer.ports(self, call: Call, role: Role) -> List<Int> {
  @blocks[call.callee].with_role(role).map(at => call.first + at)
}

fn Writer.call(self, call: Call) -> Text {
  "b{call.callee}({@ports(call, :input).map(argument => @text(:signal(argument))).join(", ")})"
}

fn Writer.signal(self, signal: Int) -> Phrase {
  if not @nested.has(signal) { return Phrase { text: "s{signal}" } }
  if @block.signals[signal].term is some(term) { return @operand(term, :sampled) }
  call = @block.calls.last_where(each => each.first <= signal) else panic("a result has a call")
  Phrase { text: @call(call) }
}

fn Writer.phrase(self, term: Term) -> Phrase {
  match term {
    :literal(sort, at) => Phrase { text: sort.literal_text(at) }
    :signal(signal) => @signal(signal)
    :apply(operator, operands) => @apply(operator, operands)
    :previous(value) => @ending_in("pre", value, :tight, :tight)
    :last(signal, start) => Phrase {
      text: "last(s{signal}, {start.map(each => @text(each)).join("")})",
    }
    :initialize(first, rest) =>
      @ending_in("{@operand(first, :either, true).text} ->", rest, :initialized, :initialized)
    :sample(value, test) => Phrase {
      text: "{@text(value)} {test_text(test, value.size())}",
      level: :sampled,
    }
    :merge(signal, arms) => Phrase {
      text: "merge s{signal} \{ {arms.map(arm => @arm(arm)).join(", ")} }",
    }
  }
}

fn header(block: Block, role: Role) -> Text {
  ports = block.with_role(role).map(at => {
    signal = block.signals[at]
    port = "s{at}: {signal.sort.spelling}"
    clock = signal.clock.map(test => test_text(test, at)) else "always"
    if signal.is_declared { "{port} {clock}" } else { port }
  })

  ports.join(", ")
}

fn Writer.equations(self) -> Text {
  var text = ""
  for at, signal in @block.signals {
    if signal.term is some(term) and not @nested.has(at) { text.add("  s{at} = {@text(term)};\n") }
  }

  for call in @block.calls {
    targets = @ports(call, :output)
    if @nested.has(targets[0]) { continue }
    text.add("  {targets.map(target => "s{target}").join(", ")} = {@call(call)};\n")
  }

  text
}

pub fn source_of(blocks: [Block], style: Style = Style {}) -> Text {
  var text: Text = declarations
  for id, block in blocks {
    nested = if style.is_nested { nestable(blocks, block) } else { Set<Int>() }
    text.add("block b{id}({header(block, :input)}) returns ({header(block, :output)}) \{\n")
    text.add(Writer { style, blocks, block, nested }.equations() + "}\n")
  }

  text
}
