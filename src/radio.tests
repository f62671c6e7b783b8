import ./settings { Patience }
import ./slots { Length }

const config = Config { beacon_length: 2000, guard: 500, patience: 3, worst_drift: 0 }

// Radio 0, whose survey is over and whose first beacon is due at time 0.
fn ready_radio(seed: Int = 1) -> Radio {
  Radio { ..Radio.eager(0, config, random.new(seed), 0), survey_ends: 0 }
}

// Radio 0's turn before it has claimed anything. A neighbor that reports it has heard radio 0.
const unclaimed = Turn { radio: 0, beacon: 0, slot: no_slot }

// A turn whose beacon is at `beacon`, and whose slot reaches 100,000 ticks to each side of it.
fn turn_at(radio: RadioId, beacon: Phase) -> Turn {
  Turn {
    radio: u32(radio),
    beacon,
    slot: Slot { start: phase_of(beacon - 100_000), length: 200_000 },
  }
}

// Delivers a beacon that began at `began_at`. The turns are given on the hearer's clock.
fn Radio.hear_at(edit self, began_at: Int, turn: Turn, overheard: [Turn] = []) {
  origin = phase_of(-began_at)
  reports = overheard.map(other => other.shifted(origin))
  @hear(Beacon { turn: turn.shifted(origin), overheard: reports }, began_at)
}

fn Radio.send_next_beacon(edit self) -> Beacon {
  :send_beacon(_, beacon) = @act(@next_beacon) else panic("a beacon was due")
  beacon
}

// Radio 0 at time 500,000, just after radio 1 has reported its first slot back.
fn confirmed_radio(also_reported: [Turn] = []) -> Radio {
  var radio = ready_radio()
  radio.hear_at(-500_000, turn_at(1, 500_000), [unclaimed])
  own = radio.send_next_beacon().turn
  radio.hear_at(500_000, turn_at(1, 500_000), [own] + also_reported)
  radio
}

test "a radio claims halfway to each side, and stays put until that's reported back" {
  var radio = ready_radio()
  radio.hear_at(-500_000, turn_at(1, 500_000), [unclaimed])
  radio.hear_at(-300_000, turn_at(2, 700_000), [unclaimed])
  beacon = radio.send_next_beacon()
  expect beacon.turn == Turn { radio: 0, beacon: 0, slot: Slot { start: 851_000, length: 400_000 } }
  expect beacon.overheard == [turn_at(1, 500_000), turn_at(2, 700_000)]
  expect radio.act(2000) == :listen(cycle)
}

test "a hidden rival moves the midpoint, but isn't passed on a third hop" {
  var radio = confirmed_radio([turn_at(2, 700_000)])
  beacon = radio.send_next_beacon()
  expect radio.next_beacon == 2_050_000 and beacon.turn.beacon == 50_000
  expect beacon.overheard == [turn_at(1, 500_000)]
}

test "data fills a confirmed slot on both sides of the beacon, apart from the guards" {
  var radio = confirmed_radio()
  expect radio.act(502_000) == :listen(751_500)
  expect radio.act(751_500) == :send_data(1_000_000)
  expect radio.act(1_000_000) is :send_beacon(1_002_000, _)
  expect radio.act(1_002_000) == :send_data(1_250_500)
  expect radio.act(1_250_500) == :listen(1_751_500)
}

test "one neighbor that hasn't reported the slot back stops all data" {
  var radio = confirmed_radio()
  radio.hear_at(600_000, turn_at(2, 600_000))
  expect radio.act(900_000) == :listen(cycle)
}

test "time that was given up isn't used again on the strength of an old report" {
  var radio = confirmed_radio()
  own = Turn { radio: 0, beacon: 0, slot: radio.slot }
  radio.hear_at(600_000, turn_at(2, 600_000), [own, turn_at(3, 800_000)])
  given_up = radio.send_next_beacon().turn
  expect given_up.slot.start > 900_000

  // Radio 3 has gone, but radio 1's beacons are lost, so it never confirms the larger slot.
  radio.hear_at(1_600_000, turn_at(2, 600_000), [given_up])
  _ = radio.send_next_beacon()
  expect radio.slot.start < 900_000
  radio.hear_at(2_600_000, turn_at(2, 600_000), [Turn { ..own, slot: radio.slot }])
  expect radio.act(2_602_000) == :listen(2_000_000 + given_up.slot.start + 500)
}

test "a radio gives up time as soon as it hears that a hidden rival has it" {
  var radio = ready_radio()
  radio.hear_at(-500_000, turn_at(1, 500_000), [unclaimed])
  _ = radio.send_next_beacon()
  expect radio.slot == Slot { start: 751_000, length: 500_000 }
  radio.hear_at(500_000, turn_at(1, 500_000), [turn_at(2, 850_000)])
  expect radio.slot == Slot { start: 950_000, length: 301_000 }
}

test "a silent neighbor keeps its time until patience runs out" {
  patience: Patience = each(3, 4, 8, 1000)
  var radio = Radio { ..ready_radio(), config: Config { ..config, patience } }
  radio.hear_at(-500_000, turn_at(1, 500_000), [unclaimed])
  for _ in 0..patience {
    expect radio.send_next_beacon().overheard == [turn_at(1, 500_000)]
    expect radio.slot == Slot { start: 751_000, length: 500_000 }
  }

  expect radio.send_next_beacon().overheard.is_empty()
}

test "a newcomer listens first, and then starts in the middle half of a gap" (seed: u16) {
  var radio = Radio.new(0, config, random.new(seed), 0)
  expect radio.act(0) == :listen(3 * cycle)
  radio.hear_at(1_000_000, turn_at(1, 0))
  expect radio.act(3 * cycle) is :listen(first_beacon) and 3_250_000 <= first_beacon <= 3_750_000
}

test "newcomers choose different places in the gap, whatever their clocks say" {
  woke = each(0, 123_456, 600_000)
  places = List.filled_by(20, seed => {
    var radio = Radio.new(0, config, random.new(seed), woke)
    radio.hear_at(woke + cycle, turn_at(1, 0))
    _ = radio.act(woke + 3 * cycle)
    expect woke + 3 * cycle < radio.next_beacon <= woke + 4 * cycle
    phase_of(radio.next_beacon)
  })

  expect Set.of(places).size == 20 and places.all(place => 250_000 <= place <= 750_000)
}

test "an eager radio claims nothing until it has had two chances to hear every neighbor" {
  var radio = Radio.eager(0, config, random.new(1), 0)
  radio.hear_at(-500_000, turn_at(1, 500_000), [unclaimed])
  for _ in 0..3 { expect radio.send_next_beacon().turn.slot.length == 0 }
  radio.hear_at(2_500_000, turn_at(1, 500_000), [unclaimed])
  expect radio.send_next_beacon().turn.slot.length == 500_000
}

test "a radio claims nothing until every neighbor has heard of it" {
  var radio = ready_radio()
  radio.hear_at(-700_000, turn_at(1, 300_000), [unclaimed])
  radio.hear_at(-300_000, turn_at(2, 700_000))
  expect radio.send_next_beacon().turn.slot.length == 0
  radio.hear_at(700_000, turn_at(2, 700_000), [unclaimed])
  expect radio.send_next_beacon().turn.slot == Slot { start: 851_000, length: 300_000 }
}

test "a newcomer that hasn't heard of a radio lets it keep its time, but not add to it" {
  var radio = confirmed_radio()
  expect radio.slot == Slot { start: 751_000, length: 500_000 }

  // Radio 1 leaves more room before the beacon, and the newcomer less after it.
  radio.hear_at(700_000, turn_at(1, 400_000), [Turn { ..unclaimed, slot: radio.slot }])
  radio.hear_at(800_000, turn_at(2, 300_000))
  expect radio.send_next_beacon().turn.slot == Slot { start: 751_000, length: 400_000 }
}

test "a radio reports noise once, and pauses its own data" {
  var radio = confirmed_radio()
  radio.hear_noise(600_000, 602_000)
  expect radio.send_next_beacon().noise == [Slot { start: 600_000, length: 2000 }]
  expect radio.act(1_002_000) == :listen(radio.next_beacon)
  expect radio.send_next_beacon().noise.is_empty()
}

test "a neighbor's report of noise stops data for a cycle and a half, but not beacons" {
  var radio = confirmed_radio()
  own = Turn { ..unclaimed, slot: radio.slot }.shifted(500_000)
  noise = Slot { start: 100_000, length: 2000 }
  radio.hear(Beacon { turn: turn_at(1, 0), overheard: [own], noise: [noise] }, 500_000)
  expect radio.act(800_000) == :listen(1_000_000)
  expect radio.send_next_beacon().noise.is_empty()
  expect radio.act(1_800_000) == :listen(2_000_000)
  _ = radio.send_next_beacon()
  expect radio.act(2_002_000) == :send_data(2_250_500)
}

// The different moves that 20 radios make at their second beacon, after `prepare` has had its say.
fn second_moves(prepare: fn(edit Radio)) -> Set<Int> {
  var moves = Set<Int>()
  for seed in 0..20 {
    var radio = ready_radio(seed)
    radio.hear_at(-500_000, turn_at(1, 500_000), [unclaimed])
    _ = radio.send_next_beacon()
    prepare(edit radio)
    _ = radio.send_next_beacon()
    moves.add(radio.next_beacon - 2 * cycle)
  }

  moves
}

test "a radio with no room jumps if its own beacon collided, and not if it's a bystander" {
  expect second_moves((edit radio) => radio.hear_noise(300_000, 302_000)) == Set.of([0])
  expect second_moves((edit radio) => radio.hear_noise(1000, 3000)).size == 20
  report = Beacon {
    turn: turn_at(1, 0),
    overheard: [],
    noise: [Slot { start: 500_000, length: 9 }],
  }

  expect second_moves((edit radio) => radio.hear(report, 500_000)).size == 20
}

test "noise is a collision if it comes within two ticks of the beacon" {
  (start, end, is_collision) =
    each((-100, -2, false), (-100, -1, true), (2001, 2100, true), (2002, 2100, false))
  moves = second_moves((edit radio) => radio.hear_noise(start, end))
  expect moves.size == if is_collision { 20 } else { 1 }
}

test "a beacon stops a guard short of either end of its confirmed slot" {
  // Radio 1's beacon draws radio 0's 100,000 ticks away, but it reports back only 20,000 each way.
  (rival_beacon, move) = each((300_000, -19_500), (700_000, 17_500))
  var radio = confirmed_radio()
  own = Turn { ..unclaimed, slot: Slot { start: 980_000, length: 40_000 } }
  radio.hear_at(rival_beacon + 200_000, turn_at(1, rival_beacon), [own])
  _ = radio.send_next_beacon()
  expect radio.next_beacon == 2 * cycle + move
}

// The moves that 200 radios make after noise, with a confirmed slot that reaches 3500 ticks before
// the beacon's start and `after` ticks past it.
fn moves_after_noise(noise_at: Int, after: Length) -> List<Int> {
  List.filled_by(200, seed => {
    var radio = Radio { ..confirmed_radio(), rng: random.new(seed) }
    own = Turn { ..unclaimed, slot: Slot { start: 996_500, length: 3500 + after } }
    radio.hear_at(600_000, turn_at(1, 500_000), [own])
    radio.hear_noise(noise_at, noise_at + 2000)
    _ = radio.send_next_beacon()
    radio.next_beacon - 2 * cycle
  })
}

test "after any noise, a beacon that has room moves by chance and stays in its confirmed slot" {
  moves = moves_after_noise(each(1000, 300_000), 7500)
  expect Set.of(moves).size > 100 and moves.min() == -3000
  expect moves.all(move => move <= 4000)
}

test "a beacon that collided jumps if it has room to move less than four times its length" {
  // Its one rival is at 500,000, so the nudge halves the jump.
  moves = moves_after_noise(1000, 7499)
  expect moves.all(move => move.abs() <= 125_001) and moves.any(move => move.abs() > 100_000)
}

test "a radio that hears nobody moves its beacon by chance" {
  var moves = Set<Int>()
  for seed in 0..20 {
    var radio = ready_radio(seed)
    _ = radio.send_next_beacon()
    moves.add(radio.next_beacon - cycle)
  }

  expect moves.size == 20 and moves.all(move => move.abs() <= 250_000)
  expect moves.any(move => move.abs() > 125_000)
}

// The cycle and size of radio 0's first move, if radio 1's beacon starts 3000 ticks after its own
// and never reports its slot back. Radio 1 also reports `hidden` others, far from both.
fn first_move_in_stall(drift: Int, hidden: Size, cycles_heard: Int) -> (Int, Int)? {
  var radio = Radio { ..ready_radio(), config: Config { ..config, guard: 1000, patience: 1000 } }
  others = List.filled_by(hidden, id => turn_at(id + 2, 500_000))
  for number in 0..300 {
    if number < cycles_heard {
      rival = Turn { radio: 1, beacon: 3000 + number * drift, slot: no_slot }
      radio.hear_at((number - 1) * cycle + rival.beacon, rival, [unclaimed] + others)
    }

    _ = radio.send_next_beacon()
    move = radio.next_beacon - (number + 1) * cycle
    if move != 0 { return (number, move) }
  }

  none
}

test "a stalled beacon moves a guard, unless drift, a crowd or a silent neighbor may yet free it" {
  expect first_move_in_stall(0, 123, 300) == (99, -1000)
  expect first_move_in_stall(each(-1, 1), 0, 300) is none
  expect first_move_in_stall(0, 124, 300) is none
  expect first_move_in_stall(0, 0, 90) is none
}
