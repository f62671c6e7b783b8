// When a steady radio has to leave its place. Free radios usually clear up any trouble by moving,
// so it waits for them. But they can't part two steady beacons, or keep them from drifting
// together.
import ./room
import ./turns { Gaps, RadioId, Turn }
import ./views { Noise, View }

// The noisy cycles that a steady radio puts up with, if its own beacon collided.
const collision_patience = 8

// A bystander waits longer, so that radios which know that they collided move first. It can't wait
// forever, since the neighbors who could tell it of a collision may be colliding too.
const bystander_patience = 24

// This many calm cycles in a row mean that noise has stopped. A pause in the data can hide a
// collision for two.
const short_calm = 3

// Lost reports look calm too, so it takes this many if a neighbor hasn't said that its noise has
// stopped.
const long_calm = 8

// What a steady radio remembers of the trouble near it.
pub type Anchor {
  met: Set<RadioId> = Set(),              // every rival that it has ever known of
  pub readonly noisy_cycles: Size = 0,    // since the last new rival or calm spell
  pub readonly calm_cycles: Size = 0,     // in a row
  pub readonly shortfall: Size = 0,       // at the last beacon
  pub readonly cramped_cycles: Size = 0,  // in a row
}

pub fn Anchor.new() -> Anchor { Anchor {} }

// Call this once at each beacon.
pub fn Anchor.observe(edit self, rivals: [Turn], noise: Noise, short_by: Size) {
  spec is_noisy = noise is :collided | :heard
  claim @shortfall == short_by
  claim @cramped_cycles == if short_by > 0 { old @cramped_cycles + 1 } else { 0 }
  claim @noisy_cycles <= old @noisy_cycles + if is_noisy { 1 } else { 0 }
  claim (@calm_cycles == 0) == is_noisy
  claim is_noisy or @calm_cycles == old @calm_cycles + 1
  claim if @calm_cycles >= 8 or (@calm_cycles >= 3 and noise is :all_clear) { @noisy_cycles == 0 }

  // A new rival restarts the count of noise, and other rivals don't keep it from growing.
  spec has_new_rival = any rival in rivals { not (old @met).has(rival.radio) }
  claim every id: RadioId {
    @met.has(id) == ((old @met).has(id) or any rival in rivals { rival.radio == id })
  }

  claim if has_new_rival { @noisy_cycles == 0 }
  claim if is_noisy and not has_new_rival { @noisy_cycles == old @noisy_cycles + 1 }

  @shortfall = short_by
  @cramped_cycles = if short_by > 0 { @cramped_cycles + 1 } else { 0 }

  @calm_cycles = if noise.is_own() { 0 } else { @calm_cycles + 1 }
  if noise.is_own() { @noisy_cycles += 1 }

  // Every newcomer makes noise until it's heard, so a stream of them is no reason to move.
  met_before = @met.size
  for rival in rivals { @met.add(rival.radio) }
  if @met.size > met_before { @noisy_cycles = 0 }

  // One that leaves unheard is followed by calm.
  enough_calm = if noise is :all_clear { short_calm } else { long_calm }
  if @calm_cycles >= enough_calm { @noisy_cycles = 0 }
}

// Whether the noise at this beacon has lasted so long that the radio has to move.
pub fn Anchor.yields_to(self, noise: Noise) -> Bool {
  match noise {
    :collided => @noisy_cycles > collision_patience
    :heard => @noisy_cycles > bystander_patience
    :reported | :all_clear => false
  }
}

// The move that makes up a lasting shortfall, without making the other gap the smaller one.
pub fn Anchor.step_aside(self, gaps: Gaps) -> Int {
  if @cramped_cycles > room.cramped_patience {
    gaps.nudge().clamp(-@shortfall, @shortfall)
  } else {
    0
  }
}

// How much too near the nearest rival is.
pub fn shortfall(view: View) -> Size {
  gaps = view.gaps else return 0
  is_group = view.sharing?.is_group() else false
  has_steady_rival = view.rivals.any(rival => rival.is_steady)
  max(room.least_gap(view.config, is_group, has_steady_rival) - gaps.smaller(), 0)
}
