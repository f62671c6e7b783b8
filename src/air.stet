// The shared channel. A transmission reaches every neighbor of its sender, and is spoiled for one
// that has anything else in range at the same time, even for a tick, or is itself sending.
import ./turns { RadioId }

pub type Kind = beacon | data

// It's on the air from `start` up to, but not including, `end`.
pub data Transmission { sender: RadioId, kind: Kind, start: Int, end: Int }

// How a transmission came through to one neighbor.
pub data Reception {
  listener: RadioId,
  spoiled_by: Transmission?,  // the first one that overlapped it there
}

data Arrival { transmission: Transmission, spoiled_by: Transmission? }

pub type Air {
  neighbors: List<List<RadioId>>,
  arriving: List<List<Arrival>>,  // what's on the air at each radio, including what it's sending
}

pub fn Air.new(take neighbors: List<List<RadioId>>) -> Air {
  Air { arriving: neighbors.map(_ => List<Arrival>()), neighbors }
}

// Make these calls in order of time, and at each tick finish transmissions before beginning any.
pub fn Air.begin(edit self, transmission: Transmission) {
  add_arrival(edit @arriving[transmission.sender], transmission)
  for listener in @neighbors[transmission.sender] {
    add_arrival(edit @arriving[listener], transmission)
  }
}

// Returns a reception for each of the sender's neighbors, in the order that `new` was given them.
pub fn Air.finish(edit self, sender: RadioId) -> List<Reception> {
  _ = remove_arrival(edit @arriving[sender], sender)
  var receptions = List<Reception>()
  for listener in @neighbors[sender] {
    arrival = remove_arrival(edit @arriving[listener], sender)
    receptions.push(Reception { listener, spoiled_by: arrival.spoiled_by })
  }

  receptions
}

fn add_arrival(edit arriving: List<Arrival>, transmission: Transmission) {
  for edit earlier in arriving {
    if earlier.spoiled_by is none { earlier.spoiled_by = transmission }
  }

  arriving.push(Arrival { transmission, spoiled_by: arriving.first()?.transmission })
}

fn remove_arrival(edit arriving: List<Arrival>, sender: RadioId) -> Arrival {
  at = arriving.find_where(arrival => arrival.transmission.sender == sender)
    else panic("a transmission finished that hadn't begun")
  arriving.remove(at)
}
