// Where a radio puts its next beacon. A move is how much later than a cycle from now that is.
import random
import ./slots { Length, Phase, cycle, phase_of }
import ./stalls { Stall }
import ./steady { Anchor }
import ./turns { Gaps, RadioId, Turn, gaps_around }
import ./views { View }

// The farthest that a beacon moves in one cycle.
pub const max_move = cycle / 4

// The moves that a beacon may make without jumping.
data Allowed { earliest: Int, latest: Int } where -max_move <= earliest <= 0 <= latest <= max_move

// One nudge from a random phase lands in the middle half of a gap, and most likely of a wide one.
pub fn first_place(radio: RadioId, rivals: [Turn], edit rng: random.Rng) -> Phase {
  guess = rng.below(cycle)
  nudge = gaps_around(radio, guess, rivals)?.nudge() else 0
  phase_of(guess + nudge)
}

// Only a steady radio has an anchor.
pub fn choose(view: View, anchor: Anchor?, stall: Stall, edit rng: random.Rng) -> Int {
  claim -max_move <= result <= max_move

  // It stays a guard inside its confirmed slot, unless it's alone, has collided or ends a stall.
  spec guard = view.config.guard
  claim if view.gaps is not none
      and view.noise is not :collided
      and not (stall.cycles >= 100 and result.abs() <= guard) {
    (result >= 0 or guard - result <= view.confirmed.before)
      and (result <= 0 or result + view.config.beacon_length + guard <= view.confirmed.after)
  }

  claim if anchor is none and view.noise is :reported | :all_clear and view.gaps is some(around) {
    wanted = view.sharing?.nudge(view.beacon, view.rivals) else around.nudge()
    min(wanted, 0) <= result <= max(wanted, 0)
  }

  claim if anchor is some(held) and not held.yields_to(view.noise) and view.gaps is some(around) {
    min(held.step_aside(around), 0) <= result <= max(held.step_aside(around), 0)
  }

  // A radio that hears nobody may be in lockstep with everybody.
  gaps = view.gaps else return jump(view, edit rng)
  allowed = allowed_moves(view, stall)
  match anchor {
    none => free_move(view, gaps, allowed, edit rng)
    some(held) => steady_move(view, gaps, allowed, held, edit rng)
  }
}

// A free radio heads for the place that gives it its share.
fn free_move(view: View, gaps: Gaps, allowed: Allowed, edit rng: random.Rng) -> Int {
  if is_trapped(view, allowed) { return jump(view, edit rng) }
  shake = jitter(view, edit rng)
  sharing = view.sharing else return allowed.limit(gaps.nudge() + shake)

  // A light radio may have far to go in a small slot. If it moved through all of its room in each
  // cycle, it would have none left for data until it arrived.
  wanted = sharing.nudge(view.beacon, view.rivals) + shake
  wanted.clamp(3 * allowed.earliest / 4, 3 * allowed.latest / 4)
}

// A steady radio moves only for noise or a lack of room, and only once that has lasted.
fn steady_move(
  view: View,
  gaps: Gaps,
  allowed: Allowed,
  anchor: Anchor,
  edit rng: random.Rng,
) -> Int {
  if not anchor.yields_to(view.noise) { return allowed.limit(anchor.step_aside(gaps)) }
  if is_trapped(view, allowed) {
    jump(view, edit rng)
  } else {
    allowed.limit(jitter(view, edit rng))
  }
}

// The beacon stays inside the confirmed slot, so that moving it can't cause a collision, unless
// it's ending a stall.
fn allowed_moves(view: View, stall: Stall) -> Allowed {
  if stall.escape_step(view) is some(step) { return Allowed(step, step) }
  play = view.free_play()
  Allowed(play.before, play.after)
}

fn Allowed.new(earlier: Length, later: Length) -> Allowed {
  Allowed { earliest: -min(earlier, max_move), latest: min(later, max_move) }
}

fn Allowed.limit(self, move: Int) -> Int { move.clamp(@earliest, @latest) }

// Beacons that are on top of each other see the same midpoint, so only chance can part them. Any
// noise is a reason to try, since the neighbors who could say so may be colliding too.
fn jitter(view: View, edit rng: random.Rng) -> Int {
  if view.noise.is_own() { rng.between(-max_jitter(view), max_jitter(view)) } else { 0 }
}

fn max_jitter(view: View) -> Int { 2 * view.config.beacon_length }

// A cramped slot would hold colliding beacons together. Only they may jump out: if bystanders did
// too, a crowd would make new collisions faster than it mended them.
fn is_trapped(view: View, allowed: Allowed) -> Bool {
  view.noise is :collided and allowed.latest - allowed.earliest < 2 * max_jitter(view)
}

fn jump(view: View, edit rng: random.Rng) -> Int {
  guess = rng.between(-max_move, max_move)
  nudge = gaps_around(view.radio, phase_of(view.beacon + guess), view.rivals)?.nudge() else 0
  if (guess + nudge).abs() <= max_move { guess + nudge } else { guess }
}
