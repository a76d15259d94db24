// A slow, plain model of a block with switches, which calls nothing of the checker's. It has no
// copies of signals, and a clock is just a list of conditions. Every signal is a Mode.
import ./terms { Term, Test, numbers }

// The conditions go from the outermost in.
pub type Conditions = List<Test>

// Body 0 is the block's own. Each other is an arm, and the arms of a switch share its number.
pub data Body { parent: Int, switch: Int, test: Test? }

// It's on its body's clock, unless the whole term is a sampling.
pub data Equation { signal: Int, body: Int, term: Term }

// The first signals are the inputs, whose clocks are declared. A signal's conditions, and those of
// the arms that define it, test earlier signals.
pub data Controller {
  inputs: List<Test?> = [],
  outputs: List<Int> = [],
  bodies: List<Body> = [Body { parent: -1, switch: -1, test: none }],
  equations: List<Equation> = [],
}

// A body, and those around it, from the innermost out.
pub fn Controller.around(self, body: Int) -> List<Int> {
  if body < 0 { [] } else { [body] + @around(@bodies[body].parent) }
}

pub fn Controller.arms_in(self, body: Int) -> List<Int> {
  numbers(@bodies.size).filter(arm => @bodies[arm].parent == body)
}

// A signal's equations in a body, at any depth.
pub fn Controller.equations_of(self, signal: Int, body: Int) -> List<Int> {
  numbers(@equations.size)
    .filter(at => @equations[at].signal == signal and @around(@equations[at].body).has(body))
}

fn Controller.defines(self, body: Int, signal: Int) -> Bool {
  @equations.any(each => each.signal == signal and @around(each.body).has(body))
}

// The body whose definition of a signal is seen from `body`.
pub fn Controller.owner(self, signal: Int, body: Int) -> Int {
  @around(body).first_where(outer => @defines(outer, signal)) else 0
}

pub fn Controller.sampled(self, body: Int, test: Test) -> Conditions {
  @clock_of(test.signal, body) + [test]
}

pub fn Controller.body_clock(self, body: Int) -> Conditions {
  test = @bodies[body].test else return []
  @sampled(@bodies[body].parent, test)
}

// A signal's clock, as a body sees it.
pub fn Controller.clock_of(self, signal: Int, body: Int) -> Conditions {
  if body == 0 and @inputs.get(signal) is some(some(test)) { return @sampled(0, test) }
  first = @equations_of(signal, body).first() else return @body_clock(body)
  if @equations[first].body == body {
    :sample(_, test) = @equations[first].term else return @body_clock(body)
    return @sampled(body, test)
  }

  defining = @arms_in(body).filter(arm => @defines(arm, signal))
  tests = defining.filter_map(arm => @bodies[arm].test)
  if defining.size == @bodies.count(arm => arm.switch == @bodies[defining[0]].switch) {
    return @clock_of(tests[0].signal, body)
  }

  @sampled(body, Test { ..tests[0], cases: tests.flat_map(test => test.cases).sorted() })
}

pub fn follows(wanted: [Test], known: [Test]) -> Bool {
  wanted.all(test => numbers(3).all(case => {
    known.any(
      each => each.signal == test.signal and (test.cases.has(case) or not each.cases.has(case))
    )
  }))
}

// Whether each arm inside `body` that defines a signal does so on all its ticks.
pub fn Controller.reaches(self, signal: Int, body: Int) -> Bool {
  @arms_in(body).all(arm => {
    not @defines(arm, signal)
      or (@clock_of(signal, arm) == @body_clock(arm) and @reaches(signal, arm))
  })
}

pub fn Controller.may_use(self, signal: Int, body: Int) -> Bool {
  owner = @owner(signal, body)
  @reaches(signal, owner)
    and (owner == body or follows(@clock_of(signal, owner), @body_clock(body)))
}

// A `last` may name a signal anywhere, unless it has to stay in an arm.
pub fn Controller.may_recall(self, signal: Int, body: Int) -> Bool {
  @reaches(signal, @owner(signal, body))
}

fn recalled_in(term: Term) -> List<Int> {
  inner = term.parts().flat_map(part => recalled_in(part))
  if term is :last(signal, _) { inner + [signal] } else { inner }
}

fn mentions(term: Term, signal: Int) -> Bool {
  term == :signal(signal) or term.parts().any(part => mentions(part, signal))
}

// The bodies that read or test a signal.
fn Controller.users(self, signal: Int) -> List<Int> {
  @equations.filter(each => mentions(each.term, signal)).map(each => each.body)
    + @bodies.filter(arm => arm.test?.signal == signal).map(arm => arm.parent)
}

pub fn Controller.is_port(self, signal: Int) -> Bool {
  signal < @inputs.size or @outputs.has(signal)
}

pub fn Controller.signals(self) -> List<Int> {
  Set.of(numbers(@inputs.size) + @equations.map(each => each.signal)).keys()
}

// The innermost body that has every mention of a signal.
fn Controller.home(self, signal: Int) -> Int {
  if @is_port(signal) { return 0 }
  places = @users(signal) + @equations_of(signal, 0).map(at => @equations[at].body)
  @around(places[0]).first_where(body => places.all(place => @around(place).has(body))) else 0
}

// A signal is listed as the outermost body that could use it would see it.
pub fn Controller.listed_clock(self, signal: Int) -> Conditions {
  first = @equations_of(signal, 0).first() else return @clock_of(signal, 0)
  outermost = @around(@equations[first].body).last_where(body => @reaches(signal, body))
  @clock_of(signal, outermost else panic("a signal reaches its own equation's body"))
}

// Within each equation, the clocks are taken to agree.
pub fn Controller.has_mismatch(self) -> Bool {
  @signals().any(signal => {
    not @reaches(signal, @home(signal)) or @users(signal).any(body => not @may_use(signal, body))
  })
    or @outputs.any(output => @clock_of(output, 0).any(test => not @is_port(test.signal)))
    or @equations.any(
      each => recalled_in(each.term).any(signal => not @may_recall(signal, each.body))
    )
}
