// Arithmetic on the repeating cycle. It's all in whole ticks, so nothing is rounded.

// With a million ticks, a clock that's off by one part per million gains one tick each cycle.
pub const cycle = 1_000_000

// A position in the cycle.
pub type Phase = Int where 0 <= it < cycle

// An amount of time, up to a whole cycle.
pub type Length = Int where 0 <= it <= cycle

// A stretch of time that comes around in every cycle. It may run across the cycle's end.
pub data Slot { start: Phase, length: Length }

pub const no_slot = Slot { start: 0, length: 0 }

// What a slot means, on a time line that never wraps. The claims below are all in these terms.
pub spec fn covers(slot: Slot, time: Int) -> Bool {
  (time - slot.start).floor_mod(cycle) < slot.length
}

pub spec fn are_apart(a: Slot, b: Slot) -> Bool {
  every time: Int { not (covers(a, time) and covers(b, time)) }
}

pub spec fn is_inside(inner: Slot, outer: Slot) -> Bool {
  every time: Int {
    if covers(inner, time) { covers(outer, time) }
  }
}

// Whether it's the tick just before a slot, or the one just after it.
pub spec fn borders(slot: Slot, time: Int) -> Bool {
  phase = time.floor_mod(cycle)
  phase == (slot.start - 1).floor_mod(cycle) or phase == (slot.start + slot.length).floor_mod(cycle)
}

pub fn phase_of(time: Int) -> Phase {
  claim (time - result).floor_mod(cycle) == 0

  time.floor_mod(cycle)
}

// How long it takes to get from one phase to another, going forward.
pub fn distance(from: Phase, to: Phase) -> Phase {
  claim (from + result).floor_mod(cycle) == to

  if to >= from { to - from } else { to - from + cycle }
}

// How far a slot extends on each side of a phase.
pub data Reach { before: Length, after: Length } where before + after <= cycle

pub fn Slot.around(phase: Phase, reach: Reach) -> Slot {
  claim result.length == reach.before + reach.after
  claim every time in phase - reach.before..phase + reach.after { covers(result, time) }

  Slot { start: phase_of(phase - reach.before), length: reach.before + reach.after }
}

// This is zero on both sides if the slot doesn't touch the phase.
pub fn Slot.reach(self, phase: Phase) -> Reach {
  claim every time in phase - result.before..phase + result.after { covers(self, time) }
  claim if covers(self, phase) { result.after > 0 and result.before + result.after == @length }

  before = distance(@start, phase)
  if before > @length { return Reach { before: 0, after: 0 } }
  Reach { before, after: @length - before }
}

// The same slot, as seen on a clock that's ahead by `ticks`.
pub fn Slot.shifted(self, ticks: Phase) -> Slot {
  claim every time: Int { covers(result, time + ticks) == covers(self, time) }

  Slot { start: phase_of(@start + ticks), length: @length }
}

pub fn Slot.overlaps(self, other: Slot) -> Bool {
  claim result == not are_apart(self, other)

  // If two slots share any time, they share the first tick of one of them.
  prove covers(self, @start) == (@length > 0)
  prove covers(other, other.start) == (other.length > 0)  // The same, the other way around.

  if @length == 0 or other.length == 0 { return false }
  distance(@start, other.start) < @length or distance(other.start, @start) < other.length
}

// All the rest of the cycle.
fn Slot.complement(self) -> Slot {
  claim every time: Int { covers(result, time) != covers(self, time) }

  Slot { start: phase_of(@start + @length), length: cycle - @length }
}

// Two slots can share two separate stretches of a cycle. This returns the one that touches `keep`.
pub fn Slot.within(self, other: Slot, keep: Phase) -> Slot {
  claim is_inside(result, self) and is_inside(result, other)
  claim if covers(self, keep) and covers(other, keep) { covers(result, keep) }

  // It loses no tick: it goes on each way until one of the two ends.
  claim if covers(result, keep) {
    every time: Int {
      if borders(result, time) { borders(self, time) or borders(other, time) }
    }
  }

  mine = @reach(keep)
  theirs = other.reach(keep)
  Slot.around(keep, Reach {
    before: min(mine.before, theirs.before),
    after: min(mine.after, theirs.after),
  })
}

// Gives up whatever overlaps `other`, and whatever that cuts off from `keep`.
pub fn Slot.without(self, other: Slot, keep: Phase) -> Slot {
  claim is_inside(result, self) and are_apart(result, other)
  claim if are_apart(self, other) { result == self }
  claim if covers(self, keep) and not covers(other, keep) { covers(result, keep) }

  // It loses no tick: it goes on each way until it ends or meets `other`.
  claim if covers(result, keep) {
    every time: Int {
      if borders(result, time) { borders(self, time) or covers(other, time) }
    }
  }

  if @overlaps(other) { @within(other.complement(), keep) } else { self }
}

// Takes `margin` off each end.
pub fn Slot.trimmed(self, margin: Length) -> Slot {
  claim result.length == max(@length - 2 * margin, 0)
  claim every time: Int {
    if covers(result, time) { covers(self, time - margin) and covers(self, time + margin) }
  }

  claim is_inside(result, self)

  if @length <= 2 * margin { return no_slot }
  Slot { start: phase_of(@start + margin), length: @length - 2 * margin }
}
