// What a radio remembers of the radios that it hears. Every time and phase is on its own clock.
import ./beacons { Beacon }
import ./settings { Patience }
import ./slots { Phase, Slot, cycle, is_inside, no_slot, phase_of }
import ./turns { RadioId, Turn }

// What a neighbor's latest beacon said.
pub data Neighbor {
  heard_at: Int,
  turn: Turn,
  overheard: List<Turn>,  // without our own turn
  // The part of our slot that it reported back, or none if it hasn't heard of us.
  granted: Slot?,
  had_noise: Bool,
}

pub type Neighbors = Map<RadioId, Neighbor>

pub fn Neighbor.from_beacon(beacon: Beacon, heard_at: Int, hearer: RadioId) -> Neighbor {
  origin = phase_of(heard_at)
  Neighbor {
    heard_at,
    turn: beacon.turn.shifted(origin),
    overheard: beacon.overheard
      .filter(other => other.radio != hearer)
      .map(other => other.shifted(origin)),
    granted: beacon.overheard.first_where(other => other.radio == hearer)?.slot.shifted(origin),
    had_noise: not beacon.noise.is_empty(),
  }
}

pub fn forget_silent(edit neighbors: Neighbors, now: Int, patience: Patience) {
  neighbors.retain((_, neighbor) => now - neighbor.heard_at <= patience * cycle)
}

// One rival may be here several times, from reports of different ages. They all count, since any of
// them could be the true one.
pub fn rivals_known_from(neighbors: Neighbors) -> List<Turn> {
  claim result.is_empty() == neighbors.is_empty()
  claim every _, neighbor in neighbors {
    result.has(neighbor.turn) and every turn in neighbor.overheard { result.has(turn) }
  }

  claim every turn in result {
    any _, neighbor in neighbors { turn == neighbor.turn or neighbor.overheard.has(turn) }
  }

  var rivals = List<Turn>()
  for _, neighbor in neighbors {
    rivals.push(neighbor.turn)
    rivals.extend(neighbor.overheard)
  }

  rivals
}

// A neighbor that has heard of this radio uses only time that the radio has reported back. Any
// other may be using time that it claimed in a beacon which the radio missed.
pub fn is_known_to_all(neighbors: Neighbors) -> Bool {
  claim result == every _, neighbor in neighbors { neighbor.granted is not none }

  neighbors.all((_, neighbor) => neighbor.granted is not none)
}

// The part of a slot, around its beacon, that every neighbor has reported back.
pub fn granted_by_all(neighbors: Neighbors, slot: Slot, beacon: Phase) -> Slot {
  claim is_inside(result, slot)
  claim every _, neighbor in neighbors { is_inside(result, neighbor.granted else no_slot) }

  var granted = slot
  for _, neighbor in neighbors {
    granted = granted.within(neighbor.granted else no_slot, beacon)
  }

  granted
}

// Time that's left out of a new slot may go to a rival, so having it back takes a new report.
pub fn limit_grants(edit neighbors: Neighbors, slot: Slot, beacon: Phase) {
  claim every id, _ in neighbors { (old neighbors).has(id) }
  claim every id, known in old neighbors {
    neighbors.get(id) is some(kept)
      and kept == Neighbor { ..known, granted: kept.granted }
      and (kept.granted is none) == (known.granted is none)
      and is_inside(kept.granted else no_slot, known.granted else no_slot)
      and is_inside(kept.granted else no_slot, slot)
  }

  for _, edit neighbor in neighbors { neighbor.granted = neighbor.granted?.within(slot, beacon) }
}
