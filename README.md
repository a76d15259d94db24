# ticks

A clock checker for a small synchronous control language. It infers when each signal exists, prints
each block's signature, and locates clock mismatches, bad merges, feedback without a delay and
undefined first values. It doesn't run programs.

    stet build                          # writes tmp/main
    tmp/main examples/cruise.tick       # prints examples/cruise.out
    tmp/main examples/mistakes.tick     # prints examples/mistakes.out, on standard error

Several files make one program, and with none it reads standard input. `--locals` lists local
signals too. It exits with 0 if every block passes, 1 if it found problems, 2 for a wrong option or
a file that can't be read, and 3 if its output was lost.

## An example

    block hold(fresh: bool, value: real) returns (held: real) {
      held = merge fresh {
        true => value,
        false => 0.0 -> pre held when not fresh,
      };
    }

The signature says that `value` has to exist just on the ticks when `fresh` is true:

    block hold
      in   fresh  bool  always
      in   value  real  when fresh
      out  held   real  always      needs fresh, value

`always` means on every tick of the block, and each call may run it on a slower clock. `needs` lists
the inputs whose values an output takes on the same tick, so feeding it back to one takes a delay. So
does feeding it back to a condition of its own clock, or to an input that such a condition needs: the
way there leads through a merge, which reads that condition. Any other input can have it at once.

Without the `0.0 ->`, the checker says:

    hold.tick:4:14: undefined first value: the output `held` depends on a previous value that doesn't exist yet
        4 |     false => pre held when not fresh,
          |              ^^^^^^^^ has no value on its first tick
        2 |   held = merge fresh {
          |   ^^^^ the output `held` depends on it
      help: give this `pre` a first value, as in `(0 -> pre x)`

## The language

Declarations and equations may come in any order, and `//` begins a comment.

| Write | For |
|-|-|
| `type Mode = Off \| Standby \| Active;` | A type, beside `bool`, `int` and `real`. No two types share a case's name. |
| `const gain = 0.8;` | A name for a number or a case. Like them, it fits any clock. |
| `block f(a: int) returns (y: int, z: bool) { … }` | A block. It can't call itself. |
| `a: int always`, `a: int when c` | An input or output whose clock is declared, and not inferred. |
| `y = …;` | An equation, for an output or a new local, whose type is inferred. |
| `y, z = f(a);` | A call with several outputs. One with a single output can be in any expression. |

These expressions go from the loosest to the tightest. Operands have to share a clock, except for the
arms of a merge, and a call's arguments, which follow its block's signature.

| Write | For |
|-|-|
| `e when c`, `e when not c` | `e` on just the ticks when the signal `c` is true, or false. It applies to everything on its left. |
| `e when m is A \| B`, `e when m is not A` | The same, for cases. |
| `a -> b` | `a` on the first tick of its clock, and `b` after that. |
| `or`, then `and`, then `not` | Logic. |
| `==` `!=` `<` `<=` `>` `>=` | Comparisons, which don't chain. |
| `+` `-`, then `*` `/` `mod` | Arithmetic. `int(e)` and `real(e)` convert, and nothing else does. |
| `pre e`, `-e` | `pre e` is `e` on the previous tick of its clock, and has no value on the first. |
| `merge m { A => a, B \| C => b }` | Joins signals that exist `when m is A` and `when m is B \| C`. A bool's cases are `true` and `false`. |
| `if c then a else b` | A choice, where all three exist together. `b` goes on as far as a `when`. |

### What it refuses, though it might work

The checker doesn't reason about values.

- A condition is a signal's name. Two clocks agree only if they test the same signal for the same
  cases, so `when c` differs from `when d` even after `d = c`.
- If a signature has a condition, a call has to give it a named signal. An input's or an output's
  clock can't depend on a local.
- Every branch of an `if` or a `merge` counts toward a cycle, and so do both sides of `->`.
- Only `->` covers a missing first value, and `if first then 0 else pre x` doesn't. The `->` has to
  come before another `pre`, and before a merge into a faster clock than the `pre` has. Its own left
  side counts as needed on every tick that its result is.
- Every block's outputs and every condition need a first value, whatever the caller does.
- Expressions nest at most 2,000 deep. That counts each `else if`, but not the terms of a long sum.

## What's proved, and what's tested

These are proved of each block that gets a signature. They take its parsing, its names and its types
as given, and also what was inferred of the blocks that it calls.

- **Its clocks agree** at every operator, sampling, merge and call, so signals that it combines are
  present on the same ticks. The inference itself isn't proved. Its answer is checked on every run,
  by a check that's proved.
- **Each merge covers each case exactly once,** and the merge check refuses no merge that does.
- **It has no cycle without a delay.**
- **No route from an output back to a `pre` is overlooked** in the search for missing first values.
  What each operator does to a missing value is only tested, and so is the rule for conditions.

The rest is only tested: parsing, names, types, what a block's callers are told about it, the
printed text, and that correct programs pass. Besides examples, 10,000 generated programs are
compared with a separate model that expands every call, and the blocks that pass are run tick by tick
to see that each signal is present just when its clock says, and that no output is undefined.

test/large.sh runs huge programs. 100,000 equations take about a second and 600 MB. A block's time
grows with its outputs times its size, so 20,000 outputs in one chain take about 4 seconds.

## The code

src/checker.stet runs the passes: parser, names, call_order, types, coverage, feedback, clocks and
history. All but the first two read the form in src/network.stet.
