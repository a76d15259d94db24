# ticks

This command checks control programs, without running them. They're written in a small synchronous
language, where time passes in steps called *ticks*. A program is made of *blocks*, whose equations
compute output *signals* from input signals.

A signal needn't exist on every tick. A sensor's reading may only exist when it's fresh, and a
regulator's output only while cruise control is active. The condition under which a signal exists is
its *clock*. The checker infers every signal's clock, and prints a signature for each block. It
refuses a block that does any of these things, and points at the place:

- It combines signals whose clocks don't agree.
- It has a merge or a switch that misses a case, or covers one twice.
- It feeds a signal back to itself without a delay.
- It lets an output or a condition depend on a previous value that doesn't exist yet.

## Running it

Build the command with `stet build`, which writes tmp/main. Then give it a program to check:

    tmp/main [--locals] [FILE...]

Several files make one program, and with none it reads standard input. It prints signatures on
standard output, and problems on standard error. `--locals` lists local signals too. It exits with 0
if every block passes, 1 if it found problems, 2 for a wrong option or a file that can't be read,
and 3 if its standard output was lost.

## An example

The block in examples/hold.tick keeps the latest value of a signal that only exists now and then:

    block hold(fresh: bool, value: real) returns (held: real) {
      held = merge fresh {
        true => value,
        false => 0.0 -> pre held when not fresh,
      };
    }

The `merge` takes `value` on the ticks when `fresh` is true. On the others it takes `pre held`,
which is `held` from the tick before, and `0.0 ->` stands in for that on the very first tick. The
`when` keeps just the ticks on which `fresh` is false.

    $ tmp/main examples/hold.tick
    block hold
      in   fresh  bool  always
      in   value  real  when fresh
      out  held   real  always      needs fresh, value

The checker has inferred that `value` has to exist just on the ticks when `fresh` is true. The other
signals exist `always`, and `held` needs the values that both inputs have on the same tick.

Without the `0.0 ->`, the block is refused:

    $ sed 's/0.0 -> //' examples/hold.tick | tmp/main
    <stdin>:4:14: undefined first value: the output `held` depends on a previous value that doesn't exist yet
        4 |     false => pre held when not fresh,
          |              ^^^^^^^^ has no value on its first tick
        2 |   held = merge fresh {
          |   ^^^^ the output `held` depends on it
      help: give this `pre` a first value, as in `(0 -> pre x)`

    1 problem found

There are two larger examples. `tmp/main examples/cruise.tick` checks a cruise controller, and
prints what's in examples/cruise.out. `tmp/main examples/mistakes.tick` finds four kinds of mistake,
and prints what's in examples/mistakes.out.

## What's proved, and what's tested

These are proved of each block that gets a signature, and so of each block that it calls. They
start from the program as the checker has read it, and the reading is only tested. src/rules.stet
puts them together.

- **Its clocks agree** at every operator, sampling and merge, and each call fits its block's own
  signature. So signals that it combines are present on the same ticks, also through a block.
- **Each input and output has the clock that was declared for it,** if any, and that clock mentions
  only inputs and outputs. **No clock depends on itself.**
- **Each merge covers each case exactly once,** and all its arms test the merge's own signal. So it
  has one value to take when it's present, and otherwise none. Such a merge is never called a
  `bad merge`.
- **Each switch lists each case that's still possible exactly once,** and no other. Such a switch is
  never called a `bad switch`.
- **An outside signal that an arm reads is present on every tick of that arm.**
- **A signal that leaves a switch gets its value from exactly one arm** when it's present, and
  otherwise from none.
- **It has no cycle without a delay,** even through blocks in blocks, and `needs` leaves out no
  input that an output takes on the same tick. The proof follows the values that are read. It's only
  tested that this also catches a signal that decides, with no delay, whether it exists itself.
- **No output or condition takes a previous value that doesn't exist yet,** on any tick, whatever
  the inputs are, and even through blocks in blocks. That covers `pre`, and a `last(x)` before `x`
  has existed. A condition is what a `when`, a merge, a switch or a declared clock tests.
  src/runs.stet defines what it means to run a block.

Of the command, it's proved that standard output only gets such signatures. Exit code 0 means that
no problem was found, and that every block that was parsed got a signature. `--help` is the
exception to both.

**Checked on every run.** The proofs rely on some answers that the checker works out and then
checks. If one is wrong, you get a refusal or a crash, and no signature. They are: the inferred
clocks, the order in which blocks are checked, which signals a call passes and defines, that a
signal exists in just the cases of the arms that define it, and that the cases an inner switch
leaves out can't occur.

**Only tested.**

- That correct programs pass. The proofs would hold of a checker that refused every block.
- That every file you name is read, and parsed as it's written.
- Names: which signal each one means, also in a `last`, and that none is defined twice. That
  includes which arm an equation is in, which signals an arm reads and which have to leave it, and
  which cases an inner switch has to list.
- Types, including that a merge or a switch lists cases of its own signal's type.
- That naming a signal in `last` doesn't change its clock.
- That `needs` lists no more than it should.
- The printed text of a signature, that each problem is shown, and where it points. That includes
  the clock that's listed for a local of a switch's only arm.
- That a mismatch which only follows from another isn't reported.
- That the checker ends without a crash.

## The language

Declarations and equations may come in any order, and `//` begins a comment.

| Write | For |
|-|-|
| `type Mode = Off \| Standby \| Active;` | A type, beside `bool`, `int` and `real`. No two types share a case's name. |
| `const gain = 0.8;` | A name for a number or a case, to use in expressions. Like them, it fits any clock. |
| `block f(a: int) returns (y: int, z: bool) { … }` | A block. It can't call itself. |
| `a: int always`, `a: int when c` | An input or output whose clock is declared, and not inferred. |
| `y = …;` | An equation, for an output or a new local, whose type is inferred. |
| `y, z = f(a);` | A call with several outputs. One with a single output can be in any expression. |
| `switch m { A => { … } B \| C => { … } }` | Equations for each case, wherever an equation may stand. |

These expressions go from the loosest to the tightest. Operands have to share a clock, except for
the arms of a merge, the signal in a `last`, and a call's arguments, which follow its block's
signature.

| Write | For |
|-|-|
| `e when c`, `e when not c` | `e` on just the ticks when the signal `c` is true, or false. It applies to everything on its left. |
| `e when m is A \| B`, `e when m is not A` | The same, for cases. |
| `a -> b` | `a` on the first tick of its clock, and `b` after that. |
| `or`, then `and`, then `not` | Logic. |
| `==` `!=` `<` `<=` `>` `>=` | Comparisons, which don't chain. |
| `+` `-`, then `*` `/` `mod` | Arithmetic. `int(e)` and `real(e)` convert, and nothing else does. |
| `pre e`, `-e` | `pre e` is `e` on the previous tick of its clock, and has no value on the first. |
| `last(x)`, `last(x, start)` | The signal `x` on the latest earlier tick when it existed, or `start` until there is one. |
| `merge m { A => a, B \| C => b }` | Joins signals that exist `when m is A` and `when m is B \| C`. A bool's cases are `true` and `false`. |
| `if c then a else b` | A choice, where all three exist together. `b` goes on as far as a `when`. |

### Switches

A switch keeps each mode's equations together:

    switch mode {
      Off => { torque = 0.0; }
      Idle | Drive => {
        error = target - speed;
        switch hot {
          true => { share = 0.5; torque = share * error; }
          false => { torque = regulate(error); }
        }
      }
    }

Here `torque` has the clock of `mode`, and `--locals` adds:

    local  error   real  when mode is Idle | Drive
    local  share   real  when mode is Idle | Drive and hot

- **Form.** It tests a named signal. An arm may be empty, and a comma may follow it. `switch` can
  still be a name.
- **Cases.** The arms list each case once. Inside an arm, another switch on the same signal lists
  just that arm's cases, though a merge lists them all.
- **Ticks.** An arm runs when the tested signal exists and has one of its cases, and any arm around
  it runs. Its `pre`, `->` and calls count only those ticks, so a `->` on a faster clock doesn't
  cover its `pre`. After the switch, `0 -> k` covers a `pre` that the arms of `k` read from outside,
  if that `pre` exists on every tick of `k`, which is judged as an arm's reading is. In an arm, a
  clock that nothing decides is the arm's.
- **Reading.** An arm sees an outside signal on just its own ticks, with no `when`. Each condition
  of the signal's clock has to follow from what the arm's clock says of the same signal, in any
  order. So arm `Idle` can read a signal that exists `when mode is Idle | Drive`, and arm
  `Idle | Off` can't. Being read from an arm decides nothing about a signal's clock.
- **Defining.** A name is one signal, of one type, throughout its block. Each arm of one switch may
  define it once, and it exists on the ticks of those that do. If they all do, it has the clock of a
  merge, even if there's only one arm and nothing uses the signal. If an arm defines it on only some
  of its ticks, by a `when` or an inner switch, it can't be an output, or be used or defined outside
  that arm.
- **Feedback.** Whatever a switch defines needs the tested signal, which needs a first value like
  any condition. An arm that reads a signal which it defines depends only on its own definition.

### Carrying a value from one mode to the next

In an arm, `pre torque` is the value from when that arm last ran. `last(torque)` is the latest
value, whichever arm gave it:

    switch mode {
      Idle => { trim = 800.0 - speed; torque = trim; }
      Drive => { torque = pedal + last(trim, 0.0); }
      Limp => { torque = 50.0 -> last(torque) - 1.0; }
    }

- **Form.** `last(x)` and `last(x, start)` may stand in any expression, inside a switch or not. `x`
  names an input, an output or a local, which needn't exist now. A signal that has to stay in its
  arm can only be named there. `last` can still be a name, and if the program has a block named
  `last`, then `last(…)` calls it.
- **Type and clock.** The result has the type of `x`. Like a number it fits any clock, and it
  decides nothing about the clock of `x`. `start` has the result's type and clock.
- **Feedback.** It delays `x`, so `x` may be computed from it, and it doesn't put `x` in `needs`. It
  doesn't delay `start`.
- **First values.** With no start, it has no value until `x` has existed. A `->` covers that if `x`
  exists on every tick of the `->`, which is judged as an arm's reading is. So the `->` above covers
  `last(torque)`, but one in `Drive` wouldn't cover `last(trim)`, since `Drive` may run twice before
  `Idle` does.

## Reading its answers

`always` means on every tick of the block, and each call may run it on a slower clock. `needs` lists
the inputs whose values an output takes on the same tick, so feeding it back to one takes a delay.
So does feeding it back to a condition of its own clock, or to an input that such a condition needs:
the way there leads through a merge, which reads that condition. Any other input can have it at
once.

An input's or output's `when c and d` means that `d` only exists `when c`. To declare that clock,
write `d: bool when c, x: int when d`.

An equation with a clock mismatch decides no clock, and its signals fit wherever they're used. So an
expression whose own operands disagree gets no other equation blamed, and a mismatch that depends on
it only shows once it's mended. Where equations only contradict each other, either may be blamed.

## What it refuses, though it might work

The checker doesn't reason about values.

- A condition is a signal's name. Two clocks agree only if they test the same signal for the same
  cases, so `when c` differs from `when d` even after `d = c`. A `when` that lists every case makes
  a new clock too. So does an arm that lists every case, so a `->` outside doesn't cover its `pre`.
- A constant can't stand for a case after `is` or before `=>`, or be another constant's value.
- If a signature has a condition, a call has to give it a named signal. An input's or an output's
  clock can't depend on a local.
- Every branch of an `if` or a `merge` counts toward a cycle, and so do both sides of `->`.
- Only `->` covers a missing first value, and `if first then 0 else pre x` doesn't. The `->` has to
  come before another `pre`, and before a merge that may exist without the `pre`. Its own left side
  counts as needed on every tick that its result is.
- A `last` carries a gap in its signal to later ticks, as a `pre` does, so the `->` has to come
  before it. Its start counts as needed on every tick that its result is, also toward a cycle.
- The `->` that covers a `last(x)` has to come before any `pre` or `last`. Give it a start instead
  if it's first passed to a block, and the argument or a step inside that block may exist without
  `x`.
- Outside its switch, a signal that several arms define counts as a merge of them all, for cycles
  and first values, even in an arm of another switch that only runs with one of them.
- Every block's outputs and every condition need a first value, whatever the caller does.

## Limits

Expressions nest at most 2,000 deep. That counts each `else if`, but not the terms of a long sum.
A right operand and its parentheses count one each, so `a + (b + (…))` has to stay under 1,000.

test/large.sh runs huge programs. 100,000 equations take about a second and 600 MB. These grow
faster than the program does:

- A block's time grows with its outputs times its size, and is up to ten times as long if the block
  is called. 1,000 outputs of 100,000 equations take 6 seconds, or a minute if it's called, and
  20,000 outputs in one chain take 5 seconds, or 30.
- The time for first values can grow with a block's size times the depth of its clocks. 20,000
  conditions that each sample the next can take 30 seconds.
- Each call takes memory for every pair of an output and an input that it depends on. 200 calls of a
  block with 300 of each take 600 MB.
- Each signal that an arm reads or defines takes time for the arm's depth, and for its conditions'
  cases. Switches 10,000 deep take two seconds.
- If a `last(x)` is refused, or only covered after a clock where `x` may not exist, its block is
  searched again, once for each clock of such an `x`. 3,000 modes with one each take 12 seconds.

## The code

The command is in src/main.stet, and src/checker.stet runs these passes in order. All but the first
two read the form of a program that src/network.stet defines. In that form, an arm has its own copy
of each signal that it shares. A *view* brings a value in, and a *join* takes the arms' values out.

| Pass | Where it is in src/ |
|-|-|
| Parsing | The tokens come from `lexer.stet`, and `parser.stet` builds the form in `syntax.stet`. |
| Names | The lookup is in `names.stet`, and `homes.stet` decides which arms a local leaves. |
| Order | The blocks are sorted by `call_order.stet`, so that each comes after those that it calls. |
| Types | They're inferred in `types.stet`. |
| Cases | Those of merges and switches are checked in `coverage.stet`. |
| Feedback | Cycles, and what each output needs, are found in `feedback.stet`. |
| Clocks | They're inferred in `clocks.stet`. If they don't agree, `blame.stet` chooses what to report, and `clock_problems.stet` words it. |
| First values | They're checked in `history.stet`, with the search in `gap_search.stet`. The extra work for `last` is in `recall.stet`, and for calls in `ports.stet`. |

The rules are stated apart from the passes, in files that never run. Those for clocks are in
`presence.stet`, those for cycles in `flow.stet`, and those for first values in `gaps.stet` and
`runs.stet`. A file whose name ends in `_lemmas` only holds proofs.

### The tests

The examples of each rule are in the .tests files of src/. The generated tests are in
src/generated_tests/, in two families. The files that begin with `calls_` are for programs with
calls and every type and operator, and those that begin with `switches_` are for blocks with nested
switches. Each name ends with the file's job: a generator makes programs, a writer turns them into
text, a model says what the answer should be, and the tests compare that with the checker's. Both
families use `terms.tests` and `running.tests`. The generated tests do this:

- 10,000 generated programs, with every type and operator, are compared with a separate model that
  expands every call. The blocks that pass are run tick by tick, to see that each signal is present
  just when its clock says, and that no output is undefined.
- They're also written with calls inside expressions, and without needless parentheses, which has
  to change no verdict and no signature.
- The model is compared on every way of up to five steps from a `pre` to an output, on gaps that
  take two short routes through a block, and on every operator with every choice of types.
- 5,000 generated blocks with nested switches are compared with a second model, on their verdicts,
  clocks and `needs`. Those that pass are run tick by tick, to see that no arm reads an absent
  signal, and that one equation gives each signal its value just when its listed clock says. Gaps
  are sent through such blocks, both called and written out, which has to give one verdict.
- 8,000 more such blocks have both forms of `last`, and are compared and run in the same way. In
  1,000 programs with calls, adding `last(x, start)` has to change no inferred clock.
- 3,000 blocks hand one `pre` or `last` from switch to switch, and are compared and run too. Moving
  some of those switches into a block has to change no verdict, but for the refusal above.
- Over 1,000 programs get an expression whose operands disagree, and as many get an arm that uses a
  signal which it can't read. Each such mistake has to get just one report.
