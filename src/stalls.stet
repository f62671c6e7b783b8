// When a radio is wedged beside a rival. Drift shifts the reports of a slot, so if two beacons are
// very close, the reports can miss both, and neither gets room to move. Different clocks soon end
// that, but clocks that run at the same rate never do.
import ./slots { Length }

// Clocks that differ at all change a gap by a tick in each of these cycles.
const wait = 100

// The beacons in a row at which a radio couldn't move, with much the same gap to its nearest rival.
pub type Stall { first_gap: Length = 0, pub readonly cycles: Size = 0 }

pub fn Stall.new() -> Stall { Stall {} }

// Call this at each beacon that can't move.
pub fn Stall.extended(self, gap: Length) -> Stall {
  claim result.cycles <= @cycles + 1

  if @cycles > 0 and (gap - @first_gap).abs() <= wait / 2 {
    Stall { ..self, cycles: @cycles + 1 }
  } else {
    Stall { first_gap: gap, cycles: 1 }
  }
}

// This is true at one beacon after each wait.
pub fn Stall.has_lasted(self) -> Bool { @cycles > 0 and @cycles % wait == 0 }
