// The types and expressions of both families of generated programs, those with calls and those with
// switches. They share nothing with the checker.

pub fn numbers(count: Size) -> List<Int> { List.filled_by(count, at => Int(at)) }

// A type, with some of its values. The last is the name of a constant.
pub table Sort | spelling: Str | case_count: Int | literals: Str {
  mode         | "Mode"        | 3               | "A B C start"
  bool         | "bool"        | 2               | "true false yes"
  int          | "int"         | 0               | "0 12 limit"
  real         | "real"        | 0               | "0.5 1e3 gain"
}

pub fn Sort.literal_text(self, at: Int) -> Text { @literals.words().list()[at] }

// What an operator takes and gives.
pub type Typing = arithmetic | ordering | equality | choice | converts(from: Sort, to: Sort)

pub table Operator | spelling: Str | arity: Int | typing: Typing {
  choose           | "if"          | 3          | :choice
  either           | "or"          | 2          | :converts(:bool, :bool)
  both             | "and"         | 2          | :converts(:bool, :bool)
  invert           | "not"         | 1          | :converts(:bool, :bool)
  equal            | "=="          | 2          | :equality
  unequal          | "!="          | 2          | :equality
  less             | "<"           | 2          | :ordering
  at_most          | "<="          | 2          | :ordering
  greater          | ">"           | 2          | :ordering
  at_least         | ">="          | 2          | :ordering
  add              | "+"           | 2          | :arithmetic
  subtract         | "-"           | 2          | :arithmetic
  multiply         | "*"           | 2          | :arithmetic
  divide           | "/"           | 2          | :arithmetic
  modulo           | "mod"         | 2          | :converts(:int, :int)
  negate           | "-"           | 1          | :arithmetic
  to_int           | "int"         | 1          | :converts(:real, :int)
  to_real          | "real"        | 1          | :converts(:int, :real)
}

// `cases` are in ascending order. A clock is a Test?, where none is the block's own.
pub data Test { signal: Int, sort: Sort = :mode, cases: List<Int> }

// The test for all the other cases.
pub fn Test.opposite(self) -> Test {
  Test { ..self, cases: numbers(@sort.case_count).filter(case => not @cases.has(case)) }
}

// Such as `A | B`.
pub fn Test.cases_text(self, between: Str = " | ") -> Text {
  @cases.map(case => @sort.literal_text(case)).join(between)
}

pub type Term =
  | literal(Sort, Int)
  | signal(Int)
  | apply(Operator, List<Term>)
  | previous(Term)
  | last(signal: Int, start: List<Term>)  // It has one start, or none.
  | initialize(Term, Term)
  | sample(Term, Test)
  | merge(Int, List<Arm>)

pub data Arm { test: Test, term: Term }

pub const some_case = Term.literal(:mode, 0)

// A term's operands, and then its condition, if it has one. A `last` only has its start.
pub fn Term.parts(self) -> List<Term> {
  match self {
    :literal(_, _) | :signal(_) => []
    :apply(_, operands) | :last(_, operands) => operands
    :initialize(a, b) => [a, b]
    :previous(a) => [a]
    :sample(a, test) => [a, :signal(test.signal)]
    :merge(signal, arms) => arms.map(arm => arm.term) + [Term.signal(signal)]
  }
}

pub fn Term.size(self) -> Int { 1 + @parts().sum(part => part.size()) }

// The signals that a term reads on the same tick.
pub fn Term.read_at_once(self) -> List<Int> {
  match self {
    :signal(signal) => [signal]
    :previous(_) => []
    else => @parts().flat_map(part => part.read_at_once())
  }
}
