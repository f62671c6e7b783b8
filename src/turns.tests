import ./slots { no_slot }

fn turn_at(radio: RadioId, beacon: Phase) -> Turn {
  Turn { radio: u32(radio), beacon, slot: no_slot }
}

expect gaps_around(0, 5, []) is none

test "the beacons just before and after are found across the end of the cycle" {
  rivals = [turn_at(1, 500_000), turn_at(2, 990_000), turn_at(3, 70_000)]
  gaps = gaps_around(0, 10_000, rivals) else panic("there are rivals")
  expect gaps == Gaps { before: 20_000, after: 60_000 }
  expect gaps.nudge() == 10_000
  expect gaps.fair_slot(10_000, 2000) == Slot { start: 1000, length: 40_000 }
}

test "beacons that tie move in opposite directions" {
  expect gaps_around(0, 7, [turn_at(1, 7)])?.nudge() == -250_000
  expect gaps_around(1, 7, [turn_at(0, 7)])?.nudge() == 250_000
}

test "the fair slots of radios that all hear each other fill the cycle exactly" (
  first: Phase,
  second: Phase,
  others: List<Phase>,
  beacon_length: Length,
) {
  var all: List<Turn> = [turn_at(0, first), turn_at(1, second)]
  for beacon in others { all.push(turn_at(all.size, beacon)) }
  fair = all.map(turn => {
    rivals = all.filter(other => other.radio != turn.radio)
    gaps = gaps_around(turn.radio, turn.beacon, rivals) else panic("there are rivals")
    gaps.fair_slot(turn.beacon, beacon_length)
  })

  expect fair.sum(slot => Int(slot.length)) == cycle
  for i, slot in fair { expect not fair[..i].any(other => other.overlaps(slot)) }
}

test "a slot gives way on both sides, and entirely if a rival holds its beacon" {
  wanted = Slot { start: 999_900, length: 200 }
  before = Turn { radio: 1, beacon: 999_800, slot: Slot { start: 999_700, length: 250 } }
  after = Turn { radio: 2, beacon: 90, slot: Slot { start: 80, length: 50 } }
  expect give_way(wanted, 0, [before, after]) == Slot { start: 999_950, length: 130 }
  expect give_way(wanted, 90, [before, after]).length == 0
}
