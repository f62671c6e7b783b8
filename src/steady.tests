import random
import ./layouts { Change, Layout }
import ./network { Outcome, Setup }
import ./samples {
  add_any_weights, any_links, beacon_times, collisions_since, data_in, expect_turns, moves_since,
  outcomes_of,
}
import ./slots { cycle, no_slot }
import ./turns { Weight }

test "a gateway doesn't move by a tick for a sensor that joins, changes weight and leaves" {
  layout = layouts.parse("""
    radio gateway place=steady drift=0 weight={each(0, 1, 100)}
    radio a
    radio b wakes=20 leaves=60 start={each("eager", "listening")}
    {each("link gateway a b", "chain a gateway b", "chain gateway a b")}
    change b weight=100 at=40
    """)
  for seed in 0..20 {
    outcomes = outcomes_of(layout, Setup { cycles: 90, seed, max_drift: 20 })
    expect moves_since(outcomes, 0, 6) == []
    expect collisions_since(outcomes, 32) == 0 and data_in(outcomes, 2, 35) > 0
  }
}

test "a gateway doesn't move for a long stream of newcomers that spoil its data" {
  (interval, host) = (each(1, 2, 3, 5), each("gateway", "a"))
  var text = "radio gateway place=steady drift=0 weight=100\nradio a\nlink gateway a\n"
  for id in 0..28 {
    text.add("radio r{id} wakes={20 + id * interval}\nlink {host} r{id}\n")
  }

  outcomes = outcomes_of(layouts.parse(text), Setup { cycles: 180, max_drift: 20 })
  expect collisions_since(outcomes, 20) > 8
  expect moves_since(outcomes, 0, 6) == []
}

test "a gateway doesn't move for newcomers that speak at once, too often to leave it any calm" {
  var text = "radio g place=steady drift=0\nradio a\nlink g a\n"
  for id in 0..8 {
    text.add("radio s{id} wakes={20 + 3 * id} start=eager\nlink g a s{id}\n")
  }

  outcomes =
    outcomes_of(layouts.parse(text), Setup { cycles: 64, seed: each(0..20), max_drift: 20 })
  expect collisions_since(outcomes, 19) >= 8
  expect moves_since(outcomes, 0, 6) == []
}

test "a gateway doesn't move for any number of brief visitors, five or more cycles apart" (
  seed: u32,
) {
  var rng = random.new(seed), wakes = 20
  var text = "radio g place=steady drift=0\nradio a\nlink g a\n"
  longest_interval = [5, 6, 20][rng.below(3)]
  for id in 0..rng.between(1, 100) {
    text.add("radio v{id} wakes={wakes} leaves={wakes + 4}\nlink g a v{id}\n")
    wakes += rng.between(5, longest_interval)
  }

  outcomes = outcomes_of(layouts.parse(text), Setup { cycles: wakes + 10, seed, max_drift: 20 })
  expect moves_since(outcomes, 0, 20) == []
}

// The count of noise after five noisy cycles and then some calm ones.
fn count_after_calm(cycles: Int, calm: Noise) -> Int {
  var anchor = Anchor()
  for _ in 0..5 { anchor.observe([], :heard, 0) }
  for _ in 0..cycles { anchor.observe([], calm, 0) }
  anchor.noisy_cycles
}

test count_after_calm {
  2, :all_clear => 5
  3, :all_clear => 0
  7, :reported  => 5
  8, :reported  => 0
}

// Whether a radio that has heard noise in this many cycles in a row moves for the latest noise.
fn yields_after(cycles: Int, latest: Noise) -> Bool {
  var anchor = Anchor()
  for _ in 0..cycles { anchor.observe([], :heard, 0) }
  anchor.observe([], latest, 0)
  anchor.yields_to(latest)
}

test yields_after {
  7, :collided   => false
  8, :collided   => true
  23, :heard     => false
  24, :heard     => true
  99, :reported  => false
  99, :all_clear => false
}

test "a new rival restarts the count of noise, and one that was met before doesn't" {
  (first, second) =
    (Turn { radio: 1, beacon: 0, slot: no_slot }, Turn { radio: 2, beacon: 0, slot: no_slot })
  var anchor = Anchor()
  for _ in 0..5 { anchor.observe([first], :heard, 0) }
  expect anchor.noisy_cycles == 4
  anchor.observe([second], :heard, 0)
  expect anchor.noisy_cycles == 0
  anchor.observe([first, second], :heard, 0)
  expect anchor.noisy_cycles == 1
}

// Radios a to d wake into the layout as steady ones, and take up the given places in cycle 22. Each
// has two free neighbors of its own, so it hears one before its second beacon. The clocks have to
// be true.
fn with_places(links: Str, places: [Int], setup: Setup) -> Layout {
  var layout = layouts.parse("""
    radio a b c d place=steady start=eager wakes=20
    radio a1 a2 b1 b2 c1 c2 d1 d2
    link a a1 a2
    link b b1 b2
    link c c1 c2
    link d d1 d2
    {links}
    """)

  // An eager radio's first move is by chance, and doesn't depend on when it wakes.
  outcomes = outcomes_of(layout, Setup { ..setup, cycles: 22 })
  for id, place in places {
    layout.stations[id].wakes += 22 * cycle + place - beacon_times(outcomes, id)[1]
  }

  layout
}

test "steady beacons that overlap part, even from an exact tie, and a steady bystander stays" {
  setup = Setup { cycles: 70, seed: each(0..5) }
  links = each("link a b", "chain a c b", "link a b c")
  places = [0, each(0, 1, 1999), 300_000, 600_000]
  layout = with_places(links, places, setup)
  outcomes = outcomes_of(layout, setup)
  expect collisions_since(outcomes, 27) > 0 and collisions_since(outcomes, 60) == 0
  expect_turns(layout, outcomes, 69, 70)
  expect moves_since(outcomes, 2, 22) == []
}

test "steady beacons that overlap part even if many reports of the noise are lost" {
  setup = Setup { cycles: 120, seed: each(0..10), patience: 20 }
  layout = with_places("chain a c b loss=50", [0, 1000, 300_000, 600_000], setup)
  outcomes = outcomes_of(layout, setup)
  expect collisions_since(outcomes, 27) > 0 and collisions_since(outcomes, 100) == 0
}

test "steady beacons that overlap part even if lost reports often leave three calm cycles" {
  setup = Setup { cycles: 450, seed: each(0..10), patience: 100 }
  layout = with_places("chain a c b loss=80", [0, 1000, 300_000, 600_000], setup)
  outcomes = outcomes_of(layout, setup)
  expect collisions_since(outcomes, 27) > 0 and collisions_since(outcomes, 400) == 0
}

test "two steady pairs part although each drowns out the reports that the other needs" {
  setup = Setup { cycles: 120, seed: each(0..10) }
  layout = with_places("chain a c b d a", [0, 500, 300_000, 300_500], setup)
  outcomes = outcomes_of(layout, setup)
  expect collisions_since(outcomes, 40) > 0 and collisions_since(outcomes, 100) == 0
  expect_turns(layout, outcomes, 119, 120)
}

test "steady beacons that leave a third between them no room step aside, and no farther" {
  setup = Setup { cycles: 80, seed: each(0..5), guard: 400 }
  layout = with_places("link a b c", [0, 2100, 4200, 500_000], setup)
  outcomes = outcomes_of(layout, setup)
  expect collisions_since(outcomes, 27) == 0
  expect_turns(layout, outcomes, 40, 80)
  expect moves_since(outcomes, 0, 22) == [-1450] and moves_since(outcomes, 2, 22) == [1450]
}

test "steady radios that drift together never collide, or squeeze out a radio between them" {
  links = each("link g h a b c", "chain g a h\nchain b a c", "chain g a b c h")
  layout = layouts.parse("""
    radio g place=steady drift=100 weight={each(1, 100)}
    radio h place=steady drift=-100
    radio a b c
    {links}
    """)
  outcomes = outcomes_of(layout, Setup { cycles: 12_000, seed: each(0..3), max_drift: 100 })
  expect collisions_since(outcomes, 20) == 0
  expect_turns(layout, outcomes, 20, 12_000)
}

// Radio 0 is steady, and its clock is as far from all the others as the default allows. At cycle 20
// the radios that it's drifting toward become light, and the rest stay heavy.
fn with_light_row(size: Int, row: Int, weight: Weight) -> Layout {
  names = List.filled_by(size - 1, id => "r{id}").join(" ")
  var layout = layouts.parse(
    "radio g place=steady drift=20\nradio {names} drift=-20 weight=100\nlink g {names}"
  )
  outcomes = outcomes_of(layout, Setup { cycles: 20 })
  own = beacon_times(outcomes, 0).last() else panic("it sends beacons")
  earlier = outcomes.filter(each => each.sent.kind is :beacon and each.sent.start < own)
  for Outcome { sent, .. } in earlier.last_items(row) {
    layout.stations[sent.sender].changes = [Change { weight, at: 20 * cycle }]
  }

  layout
}

test "one steady radio doesn't run over a long row of light ones" {
  set_time_limit(120s)
  layout = with_light_row(30, 14, 1)
  outcomes = outcomes_of(layout, Setup { cycles: 2500 })
  expect collisions_since(outcomes, 20) == 0
  expect_turns(layout, outcomes, 40, 2500)
}

test "in a group of ten, one steady radio holds its place against a row of eight light ones" {
  outcomes = outcomes_of(with_light_row(10, 8, each(0, 1)), Setup { cycles: 2500 })
  expect collisions_since(outcomes, 20) == 0
  expect moves_since(outcomes, 0, 20, drift: 20) == []
}

test "with any weights and any radios steady, collisions stop and everyone has a turn" (seed: u32) {
  var rng = random.new(seed)
  var layout = any_links(edit rng, rng.between(2, if rng.chance(0.1) { 30 } else { 10 }))
  add_any_weights(edit layout, edit rng, 40)
  share = rng.float()
  for edit station in layout.stations { station.is_steady = rng.chance(share) }
  outcomes = outcomes_of(layout, Setup { cycles: 130, seed })
  expect collisions_since(outcomes, 100) == 0
  expect_turns(layout, outcomes, 120, 130)
}
