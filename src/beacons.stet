// What a radio tells its neighbors once in each cycle.
import ./slots { Slot }
import ./turns { Turn }

// Its phases count from the moment that the beacon began, which is all that two clocks share.
pub data Beacon {
  turn: Turn,
  overheard: List<Turn>,   // the turns of the sender's neighbors
  noise: List<Slot> = [],  // the collisions that the sender has heard since its last beacon
}
