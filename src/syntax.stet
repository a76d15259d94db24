// A program as it's written, before any name has been looked up.
import ./problems { Span }

pub data Name { text: Text, span: Span }

pub table Operator | spelling: Str {
  negate           | "-"
  add              | "+"
  subtract         | "-"
  multiply         | "*"
  divide           | "/"
  modulo           | "mod"
  equal            | "=="
  unequal          | "!="
  less             | "<"
  at_most          | "<="
  greater          | ">"
  at_least         | ">="
  invert           | "not"
  both             | "and"
  either           | "or"
  choose           | "if"
  to_int           | "int"
  to_real          | "real"
}

// Such as `Standby | Active`.
pub data Cases { names: List<Name>, span: Span }

// What follows `when`. A plain `c` is read as `c is true`, and `not c` as `c is not true`.
pub data Condition { signal: Name, cases: Cases, is_negated: Bool }

// An index into a block's `expressions`.
pub type ExpressionId = Size

pub data Arm { cases: Cases, value: ExpressionId }

// A name is `recalled` if it's the first argument of a `last`, which doesn't read it on this tick.
pub type Form =
  | integer
  | decimal
  | named(Name)
  | apply(Operator, List<ExpressionId>)
  | previous(ExpressionId)
  | initialize(ExpressionId, ExpressionId)
  | sample(ExpressionId, Condition)
  | merge(Name, List<Arm>)
  | call(Name, List<ExpressionId>)
  | recalled(Name)
  | last(List<ExpressionId>)

pub data Expression { form: Form, span: Span }

pub type DeclaredClock = always(Span) | when(Condition)

// An input or an output.
pub data Port { name: Name, type_name: Name, clock: DeclaredClock? }

// A place for equations and switches. The block's own body is 0, and those of its switches' arms
// follow in the order of the source.
pub type BodyId = Size

pub data Equation { targets: List<Name>, value: ExpressionId, body: BodyId }

pub data SwitchArm { cases: Cases, body: BodyId }

// `body` is the one that the switch stands in, and `span` ends before its arms.
pub data Switch { signal: Name, arms: List<SwitchArm> = [], body: BodyId, span: Span }

// Each expression comes after its operands, and the equations and switches of all bodies are in the
// order of the source, so no later pass needs to recurse.
pub data Block {
  name: Name,
  inputs: List<Port>,
  outputs: List<Port>,
  expressions: List<Expression>,
  equations: List<Equation>,
  switches: List<Switch>,
}

pub data Enumeration { name: Name, cases: List<Name> }

// The checker never computes values, so all that it keeps of a constant's is what sort it is.
pub type Literal = integer | decimal | case(Name)
pub data Constant { name: Name, value: Literal }

pub data Program {
  enumerations: List<Enumeration> = [],
  constants: List<Constant> = [],
  blocks: List<Block> = [],
}
