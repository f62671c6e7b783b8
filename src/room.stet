// The room that a beacon needs around it, beyond its own length and its guards. There are two
// answers. The leeway is what radios with unequal weights aim to keep on each side of a beacon. The
// least gap is what a steady radio insists on, and is smaller, so that it seldom has to move.
import ./settings { Config, MaxDrift }
import ./slots { Length, cycle }

// A beacon moves only inside its own slot, so even a radio of weight 0 needs leeway on each side of
// it, or it would stand in the others' way.
const moving_leeway = cycle / 400

// In a group, spare time gives a beacon room to move, so it needs only enough to follow drift.
const least_leeway = cycle / 2000

// Those two allow for clocks that are off by this many ppm. Each `per_ppm` below is in ticks, for
// every ppm beyond it.
const allowed_drift = 20

// A beacon keeps up with other clocks only by being nudged, which takes a wider gap on one side
// than on the other. Those differences add up along a row of light radios, and the narrowest gap
// still needs room for data and for moving. Free radios meet each other halfway, but a steady one
// leaves all the following to the others. Both factors were found by trial, for a row of nine.
const free_leeway_per_ppm = 12
const steady_leeway_per_ppm = 40

// A steady radio's rival needs room to move in, after drift has shifted the reports of its slot.
const rival_room_per_ppm = 8

// The cycles for which a steady radio puts up with less than the least gap.
pub const cramped_patience = 8

// Between two steady radios, a gap closes at twice the drift for all of those cycles.
const closing_per_ppm = 2 * cramped_patience

pub type Leeway = Int where least_leeway <= it <= cycle / 2

// `is_any_steady` is about the radio and all its rivals.
pub fn leeway(config: Config, is_group: Bool, is_any_steady: Bool) -> Leeway {
  for_good_clocks = if is_group { group_leeway(config.guard) } else { moving_leeway }
  per_ppm = if is_any_steady { steady_leeway_per_ppm } else { free_leeway_per_ppm }
  max(for_good_clocks, least_leeway + per_ppm * excess_drift(config))
}

// The least time that a steady radio wants between the start of its beacon and of a rival's.
pub fn least_gap(config: Config, is_group: Bool, has_steady_rival: Bool) -> Size {
  // Light radios rest with two leeways between their beacons, so a cramped gap has less. Drift
  // presses them closer to a group's only steady radio, but seldom does harm, since nothing presses
  // from the other side. So that one holds on until the last moment.
  at_rest = 2 * group_leeway(config.guard)
  for_data = if is_group and not has_steady_rival { at_rest / 10 } else { 3 * at_rest / 4 }
  per_ppm = rival_room_per_ppm + if has_steady_rival { closing_per_ppm } else { 0 }
  config.overhead() + for_data + per_ppm * excess_drift(config)
}

// This goes by the guard, since that grows with drift and patience.
fn group_leeway(guard: Length) -> Leeway { (guard / 2).clamp(least_leeway, moving_leeway) }

fn excess_drift(config: Config) -> MaxDrift { max(config.worst_drift - allowed_drift, 0) }
