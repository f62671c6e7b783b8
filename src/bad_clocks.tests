// Turns and steadiness where clocks are worse than the default.
import random
import ./layouts { Layout, Link }
import ./network { Outcome, Setup }
import ./samples {
  any_links, any_weight, beacon_times, collisions_since, data_in, expect_turns, moves_since,
  outcomes_of,
}
import ./slots { cycle }

test "light sensors beside two heavy radios keep their turns at 1,000 ppm" {
  layout = layouts.parse("""
    radio g cam weight=100
    radio s1 s2 s3 s4 s5 s6 s7 s8
    link g cam s1 s2 s3 s4 s5 s6 s7 s8
    """)
  outcomes = outcomes_of(layout, Setup { cycles: 3000, max_drift: 1000 })
  expect_turns(layout, outcomes, 100, 3000)
  expect collisions_since(outcomes, 100) == 0
  expect data_in(outcomes, 1, 2999) > 5 * data_in(outcomes, 2, 2999)
}

test "28 light sensors in a star with a camera keep their turns at 500 ppm, and never collide" {
  set_time_limit(120s)
  sensors = List.filled_by(28, id => "radio s{id}\nlink g s{id}\n").join("")
  layout = layouts.parse("radio g\n{sensors}radio cam weight=100\nlink g cam")
  outcomes = outcomes_of(layout, Setup { cycles: 1500, seed: 8, max_drift: 500 })
  expect collisions_since(outcomes, 100) == 0
  expect_turns(layout, outcomes, 100, 1500)
  expect data_in(outcomes, 29, 1499) > 5 * data_in(outcomes, 1, 1499)
}

test "light radios outside a group get room to follow bad clocks" {
  layout = layouts.parse("radio cam weight=100\nradio a b c d e\nchain a b cam c d e")
  outcomes = outcomes_of(layout, Setup { cycles: 600, seed: each(0..5), max_drift: 500 })
  expect collisions_since(outcomes, 100) == 0

  // Their dues are 0.9%, and the room that good clocks need would leave some of them under 1.4%.
  for id in 1..=4 { expect data_in(outcomes, id, 599) > 15 * cycle / 1000 }
}

// A group of up to ten, with clocks that are off by up to 1,000 ppm. The hardest come up most: full
// groups, long rows of light radios, and clocks at the extremes.
fn any_group(edit rng: random.Rng) -> Layout {
  size = if rng.chance(0.7) { 10 } else { rng.between(2, 10) }
  var layout = any_links(edit rng, size)
  for id in 1..size { layout.links[(0, id)] = Link {} }
  worst = if rng.chance(0.6) { 1000 } else { rng.between(21, 1000) }
  is_mostly_light = rng.chance(0.7)
  for edit station in layout.stations {
    station.weight = if is_mostly_light { u8(rng.below(2)) } else { any_weight(edit rng) }
    station.drift = [-worst, -worst, worst, worst, rng.between(-worst, worst)][rng.below(5)]
  }

  layout.stations[rng.below(size)].weight = 100
  if rng.chance(0.15) {
    for edit station in layout.stations { station.weight = 1 }
  }

  layout
}

fn expect_lasting_turns(layout: Layout, outcomes: [Outcome], cycles: Int) {
  expect_turns(layout, outcomes, 400, cycles)
  expect collisions_since(outcomes, 400) == 0
}

test "in any group of free radios, each comes to send data in every cycle" (seed: u32) {
  var rng = random.new(seed)
  layout = any_group(edit rng)
  expect_lasting_turns(layout, outcomes_of(layout, Setup { cycles: 1000, seed }), 1000)
}

test "a lone steady gateway holds its place against eight sensors of weight 0" {
  (drift, least_percent) = each((50, 90), (200, 75))
  layout = layouts.parse("""
    radio g place=steady drift={drift}
    radio cam weight=100 drift=-{drift}
    radio s1 s2 s3 s4 s5 s6 s7 s8 weight=0 drift=-{drift}
    link g cam s1 s2 s3 s4 s5 s6 s7 s8
    """)
  outcomes = outcomes_of(layout, Setup { cycles: 5000 })
  expect moves_since(outcomes, 0, 5, drift) == []
  expect_turns(layout, outcomes, 20, 5000)
  expect data_in(outcomes, 1, 4999) > least_percent * cycle / 100
}

test "in any group, a lone steady radio comes to hold its place, and costs nobody a turn" (
  seed: u32,
) {
  var rng = random.new(seed)
  var layout = any_group(edit rng)
  id = rng.below(layout.stations.size)
  layout.stations[id].is_steady = true
  drift = layout.stations[id].drift else panic("the layout gives its drift")
  if rng.chance(0.5) {
    for edit station in layout.stations {
      if not station.is_steady { station.drift = -drift }
    }
  }

  outcomes = outcomes_of(layout, Setup { cycles: 1000, seed })
  expect moves_since(outcomes, id, 400, drift) == []
  expect_lasting_turns(layout, outcomes, 1000)
}

test "six radios at 1,000 ppm all get a turn, although two steady ones hem in two others" {
  layout = layouts.parse("""
    radio a drift=-1000
    radio b drift=1000 place=steady
    radio c drift=-1000 place=steady start=eager
    radio d drift=1000
    radio e drift=-1000
    radio f drift=1000
    link a b c d e f
    """)
  outcomes = outcomes_of(layout, Setup { cycles: 5000, seed: 2438 })
  expect_turns(layout, outcomes, 100, 5000)
  expect collisions_since(outcomes, 100) == 0
}

test "in any group with several steady radios, each comes to send data in every cycle" (seed: u32) {
  var rng = random.new(seed)
  var layout = any_group(edit rng)
  for _ in 0..rng.between(2, 6) {
    layout.stations[rng.below(layout.stations.size)].is_steady = true
  }

  expect_lasting_turns(layout, outcomes_of(layout, Setup { cycles: 1500, seed }), 1500)
}

test "two free radios with like clocks get turns, although their beacons start almost touching" {
  layout = layouts.parse("""
    radio a b c d drift=-500
    radio e f g drift=1000
    radio h i j drift=-1000
    link a b c d e f g h i j
    """)
  outcomes = outcomes_of(layout, Setup { cycles: 1000, seed: each(438, 491) })
  expect_turns(layout, outcomes, 200, 1000)
  expect collisions_since(outcomes, 0) == 0
}

// A seed with which the first beacons of radios 1 and 2 are under 500 ticks from touching.
fn seed_for_close_pair(layout: Layout, edit rng: random.Rng) -> Int {
  loop {
    seed = rng.below(1_000_000)
    outcomes = outcomes_of(layout, Setup { cycles: 5, seed })
    gap = (beacon_times(outcomes, 1)[0] - beacon_times(outcomes, 2)[0]).abs()
    if 2000 < gap < 2500 { return seed }
  }
}

test "in any group, two like clocks that start side by side come to send data" (seed: u32) {
  var rng = random.new(seed)
  var layout = any_group(edit rng)
  while layout.stations.size < 4 { layout = any_group(edit rng) }
  drift = rng.between(-1000, 1000)
  for edit station in layout.stations[1..3] {
    station.drift = drift
    station.is_eager = false
    station.is_steady = rng.chance(0.3)
  }

  setup = Setup { cycles: 600, seed: seed_for_close_pair(layout, edit rng) }
  expect_lasting_turns(layout, outcomes_of(layout, setup), 600)
}
