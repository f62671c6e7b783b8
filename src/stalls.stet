// When a radio is wedged beside a rival, and how it gets free. Drift shifts the reports of a slot,
// so if two beacons are very close, the reports can miss both, and neither gets room to move.
// Different clocks soon end that, but clocks that run at the same rate never do.
import ./neighbors { Neighbors, is_known_to_all }
import ./slots { Length, cycle }
import ./views { View }

// A radio tries to get free each time that a stall has lasted this many more cycles.
const cycles_per_try = 100

// Clocks that differ at all change a gap by a tick in each cycle, so they pass this many ticks
// well before a try.
const gap_tolerance = 50

// A neighbor that's silent for longer than this has lost more than one beacon, and may have left.
const longest_silence = 3 * cycle

// The beacons in a row at which a radio was wedged, with much the same gap to its nearest rival.
pub type Stall { first_gap: Length = 0, pub readonly cycles: Size = 0 }

pub fn Stall.new() -> Stall { Stall {} }

// Call this once at each beacon.
pub fn Stall.observe(edit self, view: View, neighbors: Neighbors, now: Int) {
  claim @cycles <= old @cycles + 1

  // A stalled beacon has no confirmed time to move in, and no time for data beside it.
  claim if @cycles > 0 {
    max(view.confirmed.before, view.confirmed.after - view.config.beacon_length)
      <= view.config.guard
  }

  claim if @cycles > 0 {
    view.gaps is some(gaps)
      and min(gaps.before, gaps.after) < view.config.beacon_length + 2 * view.config.guard
  }

  if wedged_gap(view) is some(gap) and not may_pass_by_itself(view, neighbors, now) {
    is_same_gap = @cycles > 0 and (gap - @first_gap).abs() <= gap_tolerance
    if is_same_gap { @cycles += 1 } else { self = Stall { first_gap: gap, cycles: 1 } }
  } else {
    self = Stall()
  }
}

// How far the beacon may move each way to end the stall, if it's time to try. It uses its guard,
// where no rival sends data, so it needn't wait for reports.
pub fn Stall.escape_step(self, view: View) -> Length? {
  is_time = @cycles > 0 and @cycles % cycles_per_try == 0
  if is_time and not is_crowded(view) { view.config.guard } else { none }
}

// The gap to the nearest rival, if it has no time for data and the beacon can't move.
fn wedged_gap(view: View) -> Length? {
  gap = try view.gaps?.smaller()
  play = view.free_play()
  if play.before == 0 and play.after == 0 and gap < view.config.overhead() { gap } else { none }
}

// Noise also holds a beacon still, as does a neighbor that hasn't heard of the radio or is silent.
fn may_pass_by_itself(view: View, neighbors: Neighbors, now: Int) -> Bool {
  view.noise.is_own()
    or not is_known_to_all(neighbors)
    or neighbors.any((_, neighbor) => now - neighbor.heard_at > longest_silence)
}

// Whether beacons and guards fill over half of the cycle. A long stall may then be just a wait for
// the crowd to spread out.
fn is_crowded(view: View) -> Bool {
  radios = Set.of(view.rivals.map(rival => rival.radio)).size + 1
  radios * view.config.overhead() > cycle / 2
}
