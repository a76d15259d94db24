// What both families' models need to run a program tick by tick.

pub type Accident =
  | wrong_type
  | wrong_presence
  | not_one_arm
  | cycle
  | undefined_test
  | undefined_output

// A term is known by its equation, followed by the way down to it.
pub type Place = List<Int>

pub fn below(place: [Int], step: Int) -> Place { copy place + [step] }

// A value of none is undefined.
pub type Memory {
  delays: Map<Place, Int?> = Map(),  // has each `pre` and `->` that has ticked before
  next_delays: Map<Place, Int?> = Map(),
  pub values: Map<Int, Int?> = Map(),           // of signals, on this tick
  pub readonly latest: Map<Int, Int?> = Map(),  // from earlier ticks
  started: Set<Int> = Set(),
}

pub fn Memory.new() -> Memory { Memory {} }

pub fn Memory.has_ticked(self, place: Place) -> Bool { @delays.has(place) }

pub fn Memory.previous(self, place: Place) -> Int? {
  if @has_ticked(place) { @delays[place] } else { none }
}

pub fn Memory.remember(edit self, place: Place, value: Int?) { @next_delays[place] = value }

// Fails if the signal's value is already being computed.
pub fn Memory.start(edit self, signal: Int) {
  if @started.has(signal) { fail Accident.cycle }
  @started.add(signal)
}

pub fn Memory.end_tick(edit self) {
  @delays = @next_delays
  for signal, value in @values { @latest[signal] = value }
  @values.clear()
  @started.clear()
}
