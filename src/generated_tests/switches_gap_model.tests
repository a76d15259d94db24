// The model of a block with switches, for first values. The checker works back from outputs, so
// this works forward from each `pre` and `last`.
import ./switches_clock_model { Conditions, Controller, follows }
import ./terms { Term, Test }

// When a term may have no value.
type Gap =
  | first_tick_of(Conditions)  // from a `pre` on that clock
  | until_exists(signal: Int)  // from a `last` with no start
  | any_tick                   // which no `->` covers

type Gaps = Set<Gap>

fn all_of(parts: [Gaps]) -> Gaps { Set.of(parts.flat_map(part => part.keys())) }

fn delayed(gaps: Gaps) -> Gaps { Set.of(gaps.map(_ => Gap.any_tick)) }

// A gap is only still on a merge's first tick if its `pre` exists on every tick of that merge.
fn merged(gaps: Gaps, clock: [Test]) -> Gaps {
  Set.of(gaps.map(gap => {
    if gap is :first_tick_of(own) and not follows(own, clock) { Gap.any_tick } else { copy gap }
  }))
}

// `of_equations` grows until nothing changes.
type Spread { made: read Controller, of_equations: List<Gaps>, has_bad_test: Bool = false }

// Whether a `->` on this clock covers a gap on its right side.
fn Spread.covers(self, clock: [Test], gap: Gap) -> Bool {
  match gap {
    :first_tick_of(_) => true
    :until_exists(signal) => follows(@made.listed_clock(signal), clock)
    :any_tick => false
  }
}

fn Spread.of_signal(self, signal: Int, body: Int) -> Gaps {
  owner = @made.owner(signal, body)
  gaps = all_of(@made.equations_of(signal, owner).map(at => @of_equations[at]))
  merged(gaps, @made.clock_of(signal, owner))
}

fn Spread.of_term(edit self, term: Term, body: Int, clock: Conditions) -> Gaps {
  if term is :sample(_, Test { signal, .. }) | :merge(signal, _)
      and not @of_signal(signal, body).is_empty() {
    @has_bad_test = true
  }

  inner: List<Gaps> = match term {
    :sample(value, _) => [@of_term(value, body, clock[..clock.size - 1])]
    :merge(_, arms) => arms.map(arm => @of_term(arm.term, body, clock + [arm.test]))
    else => term.parts().map(part => @of_term(part, body, clock))
  }

  all = all_of(inner)
  match term {
    :signal(signal) => @of_signal(signal, body)
    :previous(_) => delayed(all).union(Set.of([Gap.first_tick_of(clock)]))
    :last(signal, start) => {
      at_first = if start.is_empty() { Set.of([Gap.until_exists(signal)]) } else { all }
      at_first.union(delayed(@of_signal(signal, 0)))
    }
    :initialize(_, _) => inner[0].union(inner[1].filter(gap => not @covers(clock, gap)))
    :merge(_, _) => merged(all, clock)
    :literal(_, _) | :apply(_, _) | :sample(_, _) => all
  }
}

// The clocks have to agree.
pub fn has_gap(made: Controller) -> Bool {
  var spread = Spread { made, of_equations: List.filled(made.equations.size, Set<Gap>()) }
  loop {
    next = made.equations.map(
      each => spread.of_term(each.term, each.body, made.clock_of(each.signal, each.body))
    )
    if next == spread.of_equations { break }
    spread.of_equations = next
  }

  spread.has_bad_test
    or made.bodies.any(
      arm => arm.test is some(test) and not spread.of_signal(test.signal, arm.parent).is_empty()
    )
    or made.outputs.any(output => not spread.of_signal(output, 0).is_empty())
}
