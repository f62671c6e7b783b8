// When a steady radio has to leave its place. Free radios usually clear up any trouble by moving,
// so it waits for them. But they can't part two steady beacons.
import ./turns { RadioId, Turn }

// The cycles for which a steady radio puts up with trouble of its own.
const wait = 8

// What a steady radio remembers of the trouble near it.
pub type Anchor {
  met: Set<RadioId> = Set(),            // every rival that it has ever known of
  pub readonly noisy_cycles: Size = 0,  // since the last new rival or long calm
  calm_cycles: Size = 0,                // in a row
}

pub fn Anchor.new() -> Anchor { Anchor {} }

// Call this once at each beacon.
pub fn Anchor.observe(edit self, rivals: [Turn], is_noisy: Bool) {
  // A short calm proves nothing, since a pause or a lost report can hide a collision.
  @calm_cycles = if is_noisy { 0 } else { @calm_cycles + 1 }
  if is_noisy { @noisy_cycles += 1 }

  // Every newcomer makes noise until it's heard, so a stream of them is no reason to move.
  met_before = @met.size
  for rival in rivals { @met.add(rival.radio) }
  if @met.size > met_before or @calm_cycles >= wait { @noisy_cycles = 0 }
}

// A bystander waits longer, so that radios which know that they collided move first. It can't wait
// forever, since the neighbors who could tell it of a collision may be colliding too.
pub fn Anchor.yields_to_noise(self, has_collided: Bool) -> Bool {
  @calm_cycles == 0 and @noisy_cycles > if has_collided { wait } else { 3 * wait }
}
