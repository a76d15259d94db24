// Turns source files into a syntax.Program. README.md has the grammar.
import printf
import ./lexer { Kind, Token }
import ./problems { Problem, Source, Span }
import ./syntax {
  Arm, BodyId, Cases, Condition, Expression, ExpressionId, Form, Name, Operator, Port, Switch,
}

// Deeper input is refused, since it could overflow the stack.
const max_nesting = 2000

// How tightly an operator binds, from the loosest to the tightest.
type Level = sampling | initial | either | both | inverted | comparison | sum | product | prefix

table binary_operator(kind: Kind) -> (Operator, Level)? {
  :or_word  => (:either, :either)
  :and_word => (:both, :both)
  :equal    => (:equal, :comparison)
  :unequal  => (:unequal, :comparison)
  :less     => (:less, :comparison)
  :at_most  => (:at_most, :comparison)
  :greater  => (:greater, :comparison)
  :at_least => (:at_least, :comparison)
  :plus     => (:add, :sum)
  :minus    => (:subtract, :sum)
  :star     => (:multiply, :product)
  :slash    => (:divide, :product)
  :mod_word => (:modulo, :product)
  else      => none
}

type Parser { text: Str, tokens: List<Token>, at: Size = 0, expressions: List<Expression> = [] }

fn Parser.peek(self) -> Token { @tokens[@at] }

fn Parser.text_of(self, span: Span) -> Str { @text[span.start..span.end] }

// From the start of `first` to the end of the last token that was read.
fn Parser.since(self, first: Span) -> Span { Span { ..first, end: @tokens[@at - 1].span.end } }

fn Parser.eat(edit self, kind: Kind) -> Bool {
  if @peek().kind != kind { return false }
  @at += 1
  true
}

fn Parser.unexpected(self, expected: Str) -> Problem {
  token = @peek()
  found: Text = if token.kind is :end_of_file {
    "the end of the file"
  } else {
    "`{printf.replace_control_chars(@text_of(token.span))}`"
  }

  Problem { kind: :syntax, span: token.span, message: "expected {expected}, but found {found}" }
}

fn Parser.need(edit self, kind: Kind) {
  if not @eat(kind) { fail @unexpected("`{kind.spelling}`") }
}

fn Parser.name(edit self, expected: Str) -> Name {
  span = @peek().span
  if not @eat(:identifier) { fail @unexpected(expected) }
  Name { text: @text_of(span), span }
}

// Reads a list in parentheses, which may be empty or end with a comma.
fn Parser.list<T: Owned, E>(edit self, item: fn(edit Parser) -> T fails E) -> List<T> {
  @need(:open_paren)
  var items = List<T>()
  while not @eat(:close_paren) {
    items.push(item(edit self))
    if not @eat(:comma) and @peek().kind is not :close_paren { fail @unexpected("`,` or `)`") }
  }

  items
}

fn Parser.cases(edit self) -> Cases {
  first = @peek().span
  var names: List<Name> = [@name("a case")]
  while @eat(:bar) { names.push(@name("a case")) }
  Cases { names, span: @since(first) }
}

fn Parser.condition(edit self) -> Condition {
  var is_negated = @eat(:not_word)
  signal = @name("a signal's name")
  var cases = Cases { names: [Name { text: "true", span: signal.span }], span: signal.span }
  if not is_negated and @eat(:is_word) {
    is_negated = @eat(:not_word)
    cases = @cases()
  }

  if binary_operator(@peek().kind) is not none or @peek().kind is :arrow {
    fail Problem {
      ..@unexpected("the condition to end"),
      help: "give a longer condition its own equation, or put the `when` in parentheses",
    }
  }

  Condition { signal, cases, is_negated }
}

fn Parser.add(edit self, first: Span, take form: Form) -> ExpressionId {
  @expressions.push(Expression { form, span: @since(first) })
  @expressions.size - 1
}

// Reads an expression whose operators are at `loosest` or bind more tightly.
fn Parser.expression(edit self, loosest: Level = :sampling) -> ExpressionId {
  max_depth max_nesting

  first = @peek().span
  var left = @operand()
  while binary_operator(@peek().kind) is some((operator, level)) and Int(level) >= Int(loosest) {
    @at += 1
    right = @expression(Level.all[Int(level) + 1])
    left = @add(first, :apply(operator, [left, right]))
    if level is :comparison and binary_operator(@peek().kind) is some((_, :comparison)) {
      fail Problem { ..@unexpected("the comparison to end"), help: "join two of them with `and`" }
    }
  }

  if loosest is :sampling | :initial and @eat(:arrow) {
    rest = @expression(:initial)
    left = @add(first, :initialize(left, rest))
  }

  while loosest is :sampling and @eat(:when_word) {
    condition = @condition()
    left = @add(first, :sample(left, condition))
  }

  left
}

fn Parser.parenthesized(edit self) -> ExpressionId {
  @need(:open_paren)
  inner = @expression()
  @need(:close_paren)
  inner
}

fn Parser.operand(edit self) -> ExpressionId {
  if @peek().kind is :open_paren { return @parenthesized() }
  first = @peek().span
  form = @operand_form()
  @add(first, form)
}

fn Parser.operand_form(edit self) -> Form {
  if @eat(:integer) { return :integer }
  if @eat(:decimal) { return :decimal }
  if @eat(:pre_word) { return :previous(@expression(:prefix)) }
  if @eat(:minus) { return :apply(:negate, [@expression(:prefix)]) }
  if @eat(:not_word) { return :apply(:invert, [@expression(:inverted)]) }
  if @eat(:int_word) { return :apply(:to_int, [@parenthesized()]) }
  if @eat(:real_word) { return :apply(:to_real, [@parenthesized()]) }
  if @eat(:if_word) { return @choice() }
  if @eat(:merge_word) { return @merge() }

  name = @name("an expression")
  if @peek().kind is not :open_paren { return :named(name) }
  :call(name, @list(parser => parser.expression()))
}

fn Parser.choice(edit self) -> Form {
  test = @expression()
  @need(:then_word)
  if_true = @expression()
  @need(:else_word)
  :apply(:choose, [test, if_true, @expression(:initial)])
}

fn Parser.merge(edit self) -> Form {
  signal = @name("a signal's name")
  @need(:open_brace)
  var arms = List<Arm>()
  while arms.is_empty() or not @eat(:close_brace) {
    cases = @cases()
    @need(:fat_arrow)
    arms.push(Arm { cases, value: @expression() })
    if not @eat(:comma) and @peek().kind is not :close_brace { fail @unexpected("`,` or `}`") }
  }

  :merge(signal, arms)
}

fn Parser.port(edit self) -> Port {
  name = @name("a signal's name")
  @need(:colon)
  span = @peek().span
  if not (@eat(:identifier) or @eat(:int_word) or @eat(:real_word)) { fail @unexpected("a type") }
  type_name = Name { text: @text_of(span), span }
  next = @peek().span
  if @eat(:always_word) { return Port { name, type_name, clock: :always(next) } }
  if @eat(:when_word) { return Port { name, type_name, clock: :when(@condition()) } }
  Port { name, type_name, clock: none }
}

fn Parser.equation(edit self, body: BodyId) -> syntax.Equation {
  var targets: List<Name> = [@name("an equation or `}`")]
  while @eat(:comma) { targets.push(@name("a signal's name")) }
  @need(:define)
  value = @expression() catch TooDeep {} {
    fail Problem {
      kind: :syntax,
      span: @peek().span,
      message: "this is nested more than {max_nesting} levels deep",
      help: "give a part of it its own equation",
    }
  }

  @need(:semicolon)
  syntax.Equation { targets, value, body }
}

// `switch` isn't a keyword, so it may begin an equation too.
fn Parser.starts_switch(self) -> Bool {
  @text_of(@peek().span) == "switch" and @tokens[@at + 1].kind is :identifier
}

fn Parser.switch_header(edit self, body: BodyId) -> Switch {
  first = @peek().span
  @at += 1
  signal = @name("a signal's name")
  span = @since(first)
  @need(:open_brace)
  Switch { signal, body, span }
}

// Reads up to the end of a block. It doesn't recurse, so switches may nest to any depth.
fn Parser.bodies(edit self) -> (List<syntax.Equation>, List<Switch>) {
  var equations = List<syntax.Equation>(), switches = List<Switch>(), unclosed = List<Size>()
  var body: BodyId = 0, arm_count: Size = 0
  loop {
    if @starts_switch() {
      unclosed.push(switches.size)
      switches.push(@switch_header(body))
    } else if @eat(:close_brace) {
      if unclosed.is_empty() { return (equations, switches) }
      _ = @eat(:comma)
    } else {
      equations.push(@equation(body))
      continue
    }

    // What follows a switch's header, or an arm, is either an arm or the end of the switch.
    edit switch = switches[unclosed[unclosed.size - 1]]
    if @eat(:close_brace) {
      body = switch.body
      _ = unclosed.pop()
    } else {
      arm_count += 1
      body = arm_count
      switch.arms.push(syntax.SwitchArm { cases: @cases(), body })
      @need(:fat_arrow)
      @need(:open_brace)
    }
  }
}

fn Parser.block(edit self) -> syntax.Block {
  name = @name("the block's name")
  inputs = @list(parser => parser.port())
  @need(:returns_word)
  outputs = @list(parser => parser.port())
  @need(:open_brace)
  @expressions.clear()
  (equations, switches) = @bodies()
  expressions = replace(edit @expressions, [])
  syntax.Block { name, inputs, outputs, expressions, equations, switches }
}

fn Parser.literal(edit self) -> syntax.Literal {
  is_negative = @eat(:minus)
  if @eat(:integer) { return :integer }
  if @eat(:decimal) { return :decimal }
  if is_negative { fail @unexpected("a number") }
  :case(@name("a number or a case"))
}

fn Parser.declaration(edit self, edit program: syntax.Program) {
  if @eat(:block_word) {
    program.blocks.push(@block())
  } else if @eat(:type_word) {
    name = @name("the type's name")
    @need(:define)
    program.enumerations.push(syntax.Enumeration { name, cases: @cases().names })
    @need(:semicolon)
  } else if @eat(:const_word) {
    name = @name("the constant's name")
    @need(:define)
    program.constants.push(syntax.Constant { name, value: @literal() })
    @need(:semicolon)
  } else {
    fail @unexpected("`block`, `type` or `const`")
  }
}

// The keyword alone isn't enough, since it may have been meant as a name.
fn Parser.starts_declaration(self, at: Size) -> Bool {
  @tokens[at].kind is :block_word | :type_word | :const_word and @tokens[at + 1].kind is :identifier
}

// Moves to the last `}` before the next block, if there is one. Only blocks have braces.
fn Parser.skip_body(edit self) {
  for at in @at..@tokens.size {
    if @tokens[at].kind is :block_word and @starts_declaration(at) { return }
    if @tokens[at].kind is :close_brace { @at = at }
  }
}

fn Parser.skip_to_declaration(edit self) {
  while @peek().kind is not :end_of_file and not @starts_declaration(@at) { @at += 1 }
}

// `last` isn't a keyword, so it's read as a call until it's known that no block has that name.
fn recognize_lasts(edit expressions: List<Expression>) {
  for id in 0..expressions.size {
    :call(name, arguments) = expressions[id].form else continue
    if name.text != "last" { continue }
    first: ExpressionId? = arguments.first()
    expressions[id].form = :last(copy arguments)
    if first is some(at) and expressions[at].form is :named(signal) {
      expressions[at].form = :recalled(signal)
    }
  }
}

// Reads all the files as one program. After an error, it carries on at the next declaration.
pub fn parse(sources: [Source], edit problems: List<Problem>) -> syntax.Program {
  var program = syntax.Program {}
  for file, source in sources {
    var parser = Parser { text: source.text, tokens: lexer.tokenize(file, source.text) }
    while parser.peek().kind is not :end_of_file {
      is_block = parser.peek().kind is :block_word
      parser.declaration(edit program) catch problem {
        problems.push(problem)
        if is_block { parser.skip_body() }
        parser.skip_to_declaration()
      }
    }
  }

  if not program.blocks.any(block => block.name.text == "last") {
    for edit block in program.blocks { recognize_lasts(edit block.expressions) }
  }

  program
}
