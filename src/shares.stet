// Where a radio's beacon and slot belong when it knows of a weight that differs from its own. While
// it doesn't, it follows the midpoint rule in turns.stet.
import ./slots { Length, Phase, Reach, Slot, cycle }
import ./turns { Gaps, RadioId, Turn, Weight, time_until }

// A beacon moves only inside its own slot, so even a radio of weight 0 needs room on each side of
// it, or it would stand in the others' way. This is set aside before the rest goes by weight.
const moving_room = cycle / 400

// How one radio shares with the rivals that it knows of.
pub type Sharing { radio: RadioId, weight: Weight, beacon_length: Length, guard: Length }

// This is none if all the weights are equal.
pub fn by_weight(
  radio: RadioId,
  weight: Weight,
  beacon_length: Length,
  guard: Length,
  rivals: [Turn],
) -> Sharing? {
  if rivals.all(rival => rival.weight == weight) { return none }
  Sharing { radio, weight, beacon_length, guard }
}

// The first of two parts of `time`. Of that, `shared` goes in the ratio of `first` to `second`, and
// the rest in halves.
fn divide(time: Int, shared: Int, first: Int, second: Int) -> Int {
  lead = if shared <= 0 or first == second {
    0
  } else {
    shared * (first - second) / (first + second)
  }

  (time + lead) / 2
}

// Of the free time between the end of one beacon and the start of another, the later one's part.
fn Sharing.lead_in(self, gap: Length, earlier: Weight, later: Weight) -> Length {
  free = max(gap - @beacon_length, 0)
  divide(free, free - 2 * (@guard + moving_room), later, earlier)
}

// The slot that leaves every rival its part of the time between them. The nearest isn't enough to
// go by, since a heavier one just beyond it may be no rival of that one's.
pub fn Sharing.fair_slot(self, beacon: Phase, rivals: [Turn]) -> Slot {
  var before: Length = cycle, after: Length = cycle
  for rival in rivals {
    gap = time_until(rival, @radio, beacon)
    before = min(before, @lead_in(cycle - gap, rival.weight, @weight))
    after = min(after, gap - @lead_in(gap, @weight, rival.weight))
  }

  Slot.around(beacon, Reach { before, after })
}

// The time back to one rival's beacon and on to it, and how much the two radios need between them.
data Spacing { gaps: Gaps, need: Int }

// There's one for each rival. Where reports of it differ, the nearest and the heaviest count.
fn Sharing.spacings(self, beacon: Phase, rivals: [Turn]) -> List<Spacing> {
  // If two radios of weight 0 needed nothing, they'd only follow each other, and never make way. So
  // between them they count as a hundredth of the heaviest rival.
  heaviest = rivals.max_by(rival => rival.weight)?.weight else return []
  var spacings = Map<RadioId, Spacing>()
  for rival in rivals {
    gap = time_until(rival, @radio, beacon)
    edit spacing = spacings.get_or_insert(rival.radio, Spacing {
      gaps: Gaps { before: cycle, after: cycle },
      need: heaviest,
    })

    spacing.gaps.before = min(spacing.gaps.before, cycle - gap)
    spacing.gaps.after = min(spacing.gaps.after, gap)
    spacing.need = max(spacing.need, 100 * (@weight + rival.weight))
  }

  spacings.values()
}

// The move that would give the gaps to these two rivals their shares of the time between them.
fn Sharing.move_between(self, earlier: Spacing, later: Spacing) -> Int {
  span = earlier.gaps.before + later.gaps.after
  shared = span - 2 * (@beacon_length + 2 * (@guard + moving_room))
  divide(span, shared, earlier.need, later.need) - earlier.gaps.before
}

// How much later the beacon should be. It aims between the rivals that press it hardest from each
// side, and goes halfway there, as it would to a midpoint.
pub fn Sharing.nudge(self, beacon: Phase, rivals: [Turn]) -> Int {
  spacings = @spacings(beacon, rivals)
  var aim = -cycle
  for earlier in spacings {
    var allowed = cycle
    for later in spacings { allowed = min(allowed, @move_between(earlier, later)) }
    aim = max(aim, allowed)
  }

  aim / 2
}
