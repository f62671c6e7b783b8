// What a radio can see of its place in the cycle as a beacon goes out. It's worked out once, and
// every reason to move is judged from it.
import ./settings { Config }
import ./shares { Sharing }
import ./slots { Phase, Reach, Slot, no_slot }
import ./turns { Gaps, RadioId, Turn, gaps_around }

// The worst that a radio knows of since its last beacon.
pub type Noise =
  | collided  // Noise met that beacon, here or at a neighbor.
  | heard     // The radio heard noise, but only elsewhere in the cycle.
  | reported  // It heard none, but a neighbor's latest beacon reported some.
  | all_clear

// Noise that was only reported, and missed the radio's beacon, is its neighbor's trouble.
pub fn Noise.is_own(self) -> Bool { self is :collided | :heard }

pub data View {
  radio: RadioId,
  config: Config,
  beacon: Phase,
  confirmed: Reach,  // of the part of the slot that every neighbor has reported back
  rivals: List<Turn>,
  gaps: Gaps?,        // none if there are no rivals
  sharing: Sharing?,  // none if their weights all equal the radio's
  noise: Noise,
}

// How far the beacon can move each way, and still be a guard inside its confirmed slot.
pub fn View.free_play(self) -> Reach {
  Reach {
    before: max(@confirmed.before - @config.guard, 0),
    after: max(@confirmed.after - @config.guard - @config.beacon_length, 0),
  }
}

// The radio's share, once its beacon has moved to `next_beacon`. One that's alone has nobody to
// send to, so it gets nothing.
pub fn View.fair_slot(self, next_beacon: Phase) -> Slot {
  @sharing?.fair_slot(next_beacon, @rivals)
    else gaps_around(@radio, next_beacon, @rivals)?.fair_slot(next_beacon, @config.beacon_length)
    else no_slot
}
