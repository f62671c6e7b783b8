const config = Config { beacon_length: 2000, patience: 3 }

// Radio 0, whose first beacon is due at time 0.
fn eager_radio() -> Radio { Radio.eager(0, config, random.new(1), 0) }

// A turn whose beacon is at `beacon`, and whose slot reaches 100,000 ticks to each side of it.
fn turn_at(radio: RadioId, beacon: Phase) -> Turn {
  Turn { radio, beacon, slot: Slot { start: phase_of(beacon - 100_000), length: 200_000 } }
}

// Delivers a beacon that began at `began_at`. The turns are given on the hearer's clock.
fn Radio.hear_at(edit self, began_at: Int, turn: Turn, overheard: [Turn] = []) {
  origin = phase_of(-began_at)
  reports = overheard.map(other => other.shifted(origin))
  @hear(Beacon { turn: turn.shifted(origin), overheard: reports }, began_at)
}

fn Radio.send_next_beacon(edit self) -> Beacon {
  :send_beacon(_, beacon) = @act(@next_beacon) else panic("a beacon was due")
  beacon
}

test "a radio moves its beacon toward the midpoint, and claims halfway to each side" {
  var radio = eager_radio()
  radio.hear_at(-700_000, turn_at(1, 500_000))
  radio.hear_at(-300_000, turn_at(2, 700_000))
  beacon = radio.send_next_beacon()
  expect radio.next_beacon == 1_050_000
  expect beacon.turn.slot == Slot { start: 876_000, length: 400_000 }
  expect beacon.overheard == [turn_at(1, 500_000), turn_at(2, 700_000)]
}

test "a hidden rival counts as much as a neighbor, but isn't passed on a third hop" {
  var radio = eager_radio()
  radio.hear_at(-500_000, turn_at(1, 500_000), [turn_at(2, 700_000)])
  beacon = radio.send_next_beacon()
  expect radio.next_beacon == 1_050_000
  expect beacon.overheard == [turn_at(1, 500_000)]
}

test "a radio gives up time as soon as it hears that a hidden rival has it" {
  var radio = eager_radio()
  radio.hear_at(-500_000, turn_at(1, 500_000))
  _ = radio.send_next_beacon()
  expect radio.slot == Slot { start: 751_000, length: 500_000 }
  radio.hear_at(500_000, turn_at(1, 500_000), [turn_at(2, 850_000)])
  expect radio.slot == Slot { start: 950_000, length: 301_000 }
}

test "a silent neighbor keeps its time until patience runs out" {
  var radio = eager_radio()
  radio.hear_at(-500_000, turn_at(1, 500_000))
  for _ in 0..3 {
    expect radio.send_next_beacon().overheard == [turn_at(1, 500_000)]
    expect radio.slot == Slot { start: 751_000, length: 500_000 }
  }

  expect radio.send_next_beacon().overheard.is_empty()
}

test "a newcomer listens first, and then starts in the middle half of a gap" (seed: u16) {
  var radio = Radio.new(0, config, random.new(seed), 0)
  expect radio.act(0) == :listen(2 * cycle)
  radio.hear_at(1_000_000, turn_at(1, 0))
  expect radio.act(2 * cycle) is :listen(first_beacon) and 2_250_000 <= first_beacon <= 2_750_000
}
