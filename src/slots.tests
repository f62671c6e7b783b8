const across_the_end = Slot { start: 999_990, length: 30 }

expect phase_of(-1) == 999_999
expect distance(999_990, 20) == 30
expect Slot.around(5, Reach { before: 15, after: 15 }) == across_the_end
expect across_the_end.reach(0) == Reach { before: 10, after: 20 }
expect across_the_end.reach(21) == Reach { before: 0, after: 0 }
expect across_the_end.shifted(15) == Slot { start: 5, length: 30 }
expect across_the_end.trimmed(12) == Slot { start: 2, length: 6 }
expect across_the_end.trimmed(15).length == 0

test "slots that meet across the end of the cycle don't overlap, until they share one tick" {
  expect not across_the_end.overlaps(Slot { start: 20, length: 999_970 })
  expect across_the_end.overlaps(Slot { start: 19, length: 999_970 })
  expect across_the_end.overlaps(Slot { start: 21, length: 999_970 })
}

// A cycle of eight equal parts is small enough to try every pair of slots.
const part = cycle / 8

fn parts_of(slot: Slot) -> List<Int> {
  List.filled_by(slot.length / part, i => (slot.start / part + i) % 8).sorted()
}

// Walks each way from `keep` for as long as the parts are allowed.
fn run_of_parts(keep: Int, is_allowed: fn(Int) -> Bool) -> List<Int> {
  var run = List<Int>()
  for i in 0..8 {
    if not is_allowed((keep + i) % 8) { break }
    run.push_unique((keep + i) % 8)
  }

  for i in 1..=8 {
    if not is_allowed((keep + 8 - i) % 8) { break }
    run.push_unique((keep + 8 - i) % 8)
  }

  run.sorted()
}

test "cutting a slot keeps all that it can, wherever the cycle ends" {
  // A slot that fills the cycle is left out, since it's cut at its start and the model has no
  // start.
  all = List.filled_by(64, i => Slot { start: i / 8 * part, length: i % 8 * part })
  for a in all {
    for b in all {
      mine = parts_of(a)
      theirs = parts_of(b)
      expect a.overlaps(b) == mine.any(p => theirs.has(p))
      for keep in 0..8 {
        shared = run_of_parts(keep, p => mine.has(p) and theirs.has(p))
        expect parts_of(a.within(b, keep * part)) == shared
        left = run_of_parts(keep, p => mine.has(p) and not theirs.has(p))
        expect parts_of(a.without(b, keep * part)) == if a.overlaps(b) { left } else { mine }
      }
    }
  }
}
