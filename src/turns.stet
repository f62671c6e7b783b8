// Where a radio's beacon and slot belong, given the turns of its rivals. A rival is any radio
// within two hops, since the two would collide at one of themselves or at a neighbor that they
// share.
import ./slots {
  Length, Phase, Reach, Slot, are_apart, borders, covers, cycle, distance, is_inside, phase_of,
}

pub type RadioId = Size

// How much of the cycle a radio asks for, next to its rivals.
pub type Weight = u8 where it <= 100

pub const default_weight: Weight = 1

// A checksum of the ids of a radio and all its rivals. It only guides how time is shared, so a
// false match can't make slots overlap. A radio that knows only equal weights sends 0.
pub type Roster = u16

// When a radio's next beacon starts, the slot that it claims around that beacon, and its weight.
// A room of n radios holds n³ of these, so the last four fields are narrow enough to share a word.
pub data Turn {
  beacon: Phase,
  slot: Slot,
  radio: u32,
  weight: Weight = default_weight,
  roster: Roster = 0,
  is_steady: Bool = false,
}

pub fn Turn.shifted(self, ticks: Phase) -> Turn {
  claim result.radio == @radio and result.beacon == (@beacon + ticks).floor_mod(cycle)
  claim every time: Int { covers(result.slot, time + ticks) == covers(@slot, time) }
  claim result.weight == @weight and result.roster == @roster and result.is_steady == @is_steady

  Turn { ..self, beacon: phase_of(@beacon + ticks), slot: @slot.shifted(ticks) }
}

// The time back to the beacon just before a radio's own, and on to the one just after it.
pub data Gaps { before: Length, after: Length }

pub fn Gaps.smaller(self) -> Length { min(@before, @after) }

// If two beacons tie, the lower id counts as first, so that both radios agree on their order.
pub fn time_until(rival: Turn, radio: RadioId, beacon: Phase) -> Length {
  if rival.beacon == beacon and rival.radio < radio {
    cycle
  } else {
    distance(beacon, rival.beacon)
  }
}

// This is none if there are no rivals.
pub fn gaps_around(radio: RadioId, beacon: Phase, rivals: [Turn]) -> Gaps? {
  claim (result is none) == rivals.is_empty()

  // Each gap ends at a rival's beacon, and no rival's beacon is inside either of them.
  claim if result is some(gaps) {
    (any rival in rivals { rival.beacon == phase_of(beacon + gaps.after) })
      and (any rival in rivals { rival.beacon == phase_of(beacon - gaps.before) })
  }

  claim if result is some(gaps) {
    every rival in rivals {
      rival.beacon == beacon or gaps.after <= distance(beacon, rival.beacon) <= cycle - gaps.before
    }
  }

  var nearest = time_until(try rivals.first(), radio, beacon), farthest = nearest
  for rival in rivals {
    wait = time_until(rival, radio, beacon)
    nearest = min(nearest, wait)
    farthest = max(farthest, wait)
  }

  Gaps { before: cycle - farthest, after: nearest }
}

// How much later the beacon should be. It goes only halfway to the midpoint, since its rivals are
// moving too and the news of them is a cycle or two old.
pub fn Gaps.nudge(self) -> Int {
  // The beacon moves toward the midpoint, unless it's within two ticks of it, and never past it.
  claim if @after - @before >= 4 { 0 < 2 * result < @after - @before }
  claim if @before - @after >= 4 { 0 < -2 * result < @before - @after }
  claim if (@after - @before).abs() < 4 { result == 0 }

  (@after - @before) / 4
}

// Of the free time between the end of one beacon and the start of the next, the later one gets
// half.
fn lead_in(gap: Length, beacon_length: Length) -> Length { max(gap - beacon_length, 0) / 2 }

// The slot that reaches halfway to the beacons on each side.
pub fn Gaps.fair_slot(self, beacon: Phase, beacon_length: Length) -> Slot {
  // It has the whole beacon, if the next one leaves room for that.
  claim every time in beacon..beacon + min(beacon_length, @after) { covers(result, time) }

  // The free time on each side is split in half, to within a tick.
  claim if @before >= beacon_length and @after >= beacon_length {
    (2 * result.length - @before - @after).abs() <= 1
  }

  Slot.around(beacon, Reach {
    before: lead_in(@before, beacon_length),
    after: @after - lead_in(@after, beacon_length),
  })
}

// Two radios whose beacons are next to each other, and that agree on the gap between them, share it
// exactly: the later one's slot starts at the tick where the earlier one's ends.
pub proof fn fair_slots_meet(earlier: Gaps, later: Gaps, beacon: Phase, beacon_length: Length) {
  require earlier.after == later.before
  require earlier.before + earlier.after <= cycle, later.before + later.after <= cycle

  spec first = earlier.fair_slot(beacon, beacon_length)
  spec second = later.fair_slot(phase_of(beacon + earlier.after), beacon_length)
  claim second.start == (first.start + first.length).floor_mod(cycle)
}

pub spec fn is_clear_of(slot: Slot, rivals: [Turn]) -> Bool {
  every rival in rivals { are_apart(slot, rival.slot) }
}

spec fn is_taken(rivals: [Turn], time: Int) -> Bool {
  any rival in rivals { covers(rival.slot, time) }
}

// If the beacon's tick is free, the slot goes on each way until `wanted` ends or a rival's begins.
pub spec fn keeps_all_it_can(slot: Slot, wanted: Slot, beacon: Phase, rivals: [Turn]) -> Bool {
  if not covers(wanted, beacon) or is_taken(rivals, beacon) { return true }
  covers(slot, beacon) and every time: Int {
    if borders(slot, time) { borders(wanted, time) or is_taken(rivals, time) }
  }
}

// What's left of `wanted` around the beacon, once every rival's slot is taken out.
pub fn give_way(wanted: Slot, beacon: Phase, rivals: [Turn]) -> Slot {
  claim is_inside(result, wanted) and is_clear_of(result, rivals)
  claim if is_clear_of(wanted, rivals) { result == wanted }
  claim keeps_all_it_can(result, wanted, beacon, rivals)

  var slot = wanted
  for rival in rivals { slot = slot.without(rival.slot, beacon) }

  slot
}
