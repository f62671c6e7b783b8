// What every radio in a network is told before it wakes.
import ./slots { Length, cycle }

// A beacon has to be short enough to move around in.
pub type BeaconLength = Int where 1 <= it <= cycle / 20

// One missed beacon can leave two and a half cycles of silence, so two cycles wouldn't be enough.
pub type Patience = Int where 3 <= it <= 1000

// The most that a clock may be off by, in parts per million.
pub type MaxDrift = Int where 0 <= it <= 10_000, "must be from 0 to 10000"

pub data Config {
  beacon_length: BeaconLength,
  guard: Length,       // the silence at each end of a slot, which absorbs clock drift
  patience: Patience,  // the cycles of silence after which a neighbor is forgotten
  worst_drift: MaxDrift,
}

// The part of every turn that can't hold data.
pub fn Config.overhead(self) -> Int { @beacon_length + 2 * @guard }
