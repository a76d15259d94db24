// The model of switches, for the gap that `last(x)` has until `x` has existed. The checker works
// back from outputs, so this works forward from each `last`.
import ./switches_clock_model { Conditions, Controller, follows }
import ./terms { Term, Test }

// The signals that have to have existed before a term has a value.
type Awaited = Set<Int>

// A gap that has been delayed awaits this, which no `->` covers.
const anything = -1

// `of_equations` grows until nothing changes.
type Waits { made: read Controller, of_equations: List<Awaited>, has_bad_test: Bool = false }

fn all_of(parts: [Awaited]) -> Awaited { Set.of(parts.flat_map(part => part.keys())) }

fn delayed(awaited: Awaited) -> Awaited { Set.of(awaited.map(_ => Int(anything))) }

fn Waits.of_signal(self, signal: Int, body: Int) -> Awaited {
  all_of(@made.equations_of(signal, @made.owner(signal, body)).map(at => @of_equations[at]))
}

fn Waits.of_term(edit self, term: Term, body: Int, clock: Conditions) -> Awaited {
  if term is :sample(_, Test { signal, .. }) | :merge(signal, _)
      and not @of_signal(signal, body).is_empty() {
    @has_bad_test = true
  }

  match term {
    :signal(signal) => @of_signal(signal, body)
    :previous(value) => delayed(@of_term(value, body, clock))
    :last(signal, start) => {
      at_first = if start.first() is some(given) {
        @of_term(given, body, clock)
      } else {
        Set.of([signal])
      }

      at_first.union(delayed(@of_signal(signal, 0)))
    }
    :initialize(first, rest) => {
      var later = @of_term(rest, body, clock)
      later.retain(signal => signal == anything or not follows(@made.listed_clock(signal), clock))
      later.union(@of_term(first, body, clock))
    }
    :sample(value, _) => @of_term(value, body, clock[..clock.size - 1])
    :merge(_, arms) => all_of(arms.map(arm => @of_term(arm.term, body, clock + [arm.test])))
    :literal(_, _) | :apply(_, _) => all_of(term.parts().map(part => @of_term(part, body, clock)))
  }
}

// The clocks have to agree.
pub fn has_gap_from_last(made: Controller) -> Bool {
  var waits = Waits { made, of_equations: List.filled(made.equations.size, Set<Int>()) }
  loop {
    next = made.equations.map(
      each => waits.of_term(each.term, each.body, made.clock_of(each.signal, each.body))
    )
    if next == waits.of_equations { break }
    waits.of_equations = next
  }

  waits.has_bad_test
    or made.bodies.any(
      arm => arm.test is some(test) and not waits.of_signal(test.signal, arm.parent).is_empty()
    )
    or made.outputs.any(output => not waits.of_signal(output, 0).is_empty())
}
