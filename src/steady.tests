import random
import ./layouts { Layout }
import ./network { Outcome, Setup }
import ./samples { add_any_weights, any_links, collisions_since, data_in, outcomes_of }
import ./slots { cycle }

fn beacon_times(outcomes: [Outcome], id: RadioId) -> List<Int> {
  outcomes
    .filter(each => each.sent.sender == id and each.sent.kind is :beacon)
    .map(each => Int(each.sent.start))
}

// Each move that a radio with a true clock made from a cycle on.
fn moves_since(outcomes: [Outcome], id: RadioId, first_cycle: Int) -> List<Int> {
  times = beacon_times(outcomes, id).filter(time => time >= first_cycle * cycle)
  List.filled_by(times.size - 1, at => times[at + 1] - times[at] - cycle).filter(move => move != 0)
}

test "a gateway doesn't move by a tick for a sensor that joins, changes weight and leaves" {
  layout = layouts.parse("""
    radio gateway place=steady drift=0 weight={each(0, 1, 100)}
    radio a
    radio b wakes=20 leaves=60 start={each("eager", "listening")}
    {each("link gateway a b", "chain a gateway b", "chain gateway a b")}
    change b weight=100 at=40
    """)
  for seed in 0..20 {
    outcomes = outcomes_of(layout, Setup { cycles: 90, seed, max_drift: 20 })
    expect moves_since(outcomes, 0, 6).is_empty()
    expect collisions_since(outcomes, 32) == 0 and data_in(outcomes, 2, 35) > 0
  }
}

test "nor for a long stream of newcomers that spoil its data" {
  (interval, host) = (each(1, 2, 3, 5), each("gateway", "a"))
  var text = "radio gateway place=steady drift=0 weight=100\nradio a\nlink gateway a\n"
  for id in 0..28 {
    text.add("radio r{id} wakes={20 + id * interval}\nlink {host} r{id}\n")
  }

  outcomes = outcomes_of(layouts.parse(text), Setup { cycles: 180, max_drift: 20 })
  expect collisions_since(outcomes, 20) > wait
  expect moves_since(outcomes, 0, 6).is_empty()
}

// Radios a to d wake into the layout as steady ones, and take up the given places in cycle 22. Each
// has two free neighbors of its own, so it hears one before its second beacon. The clocks have to
// be true.
fn with_places(links: Str, places: [Int], setup: Setup) -> Layout {
  var layout = layouts.parse("""
    radio a b c d place=steady start=eager wakes=20
    radio a1 a2 b1 b2 c1 c2 d1 d2
    link a a1 a2
    link b b1 b2
    link c c1 c2
    link d d1 d2
    {links}
    """)

  // An eager radio's first move is by chance, and doesn't depend on when it wakes.
  outcomes = outcomes_of(layout, Setup { ..setup, cycles: 22 })
  for id, place in places {
    layout.stations[id].wakes += 22 * cycle + place - beacon_times(outcomes, id)[1]
  }

  layout
}

test "steady beacons that overlap part, even from an exact tie, and a steady bystander stays" {
  setup = Setup { cycles: 70, seed: each(0..5) }
  links = each("link a b", "chain a c b", "link a b c")
  places = [0, each(0, 1, 1999), 300_000, 600_000]
  outcomes = outcomes_of(with_places(links, places, setup), setup)
  expect collisions_since(outcomes, 27) > 0 and collisions_since(outcomes, 60) == 0
  for id in 0..12 { expect data_in(outcomes, id, 69) > 0 }
  expect moves_since(outcomes, 2, 22).is_empty()
}

test "they part even if many reports of the noise are lost" {
  setup = Setup { cycles: 120, seed: each(0..10), patience: 20 }
  layout = with_places("chain a c b loss=50", [0, 1000, 300_000, 600_000], setup)
  outcomes = outcomes_of(layout, setup)
  expect collisions_since(outcomes, 27) > 0 and collisions_since(outcomes, 100) == 0
}

test "two steady pairs part although each drowns out the reports that the other needs" {
  setup = Setup { cycles: 120, seed: each(0..10) }
  outcomes = outcomes_of(with_places("chain a c b d a", [0, 500, 300_000, 300_500], setup), setup)
  expect collisions_since(outcomes, 40) > 0 and collisions_since(outcomes, 100) == 0
  for id in 0..12 { expect data_in(outcomes, id, 119) > 0 }
}

test "with any weights and any radios steady, collisions stop and everyone has a turn" (seed: u32) {
  var rng = random.new(seed)
  var layout = any_links(edit rng, rng.between(2, if rng.chance(0.1) { 30 } else { 10 }))
  add_any_weights(edit layout, edit rng, 40)
  share = rng.float()
  for edit station in layout.stations { station.is_steady = rng.chance(share) }
  outcomes =
    outcomes_of(layout, Setup { cycles: 130, seed }).filter(each => each.sent.end > 100 * cycle)
  expect collisions_since(outcomes, 100) == 0
  for id, station in layout.stations {
    has_link = layout.links.keys().any(((a, b)) => a == id or b == id)
    has_turn = has_link and station.weight_at(100 * cycle) > 0
    for number in 120..130 { expect (data_in(outcomes, id, number) > 0) == has_turn }
  }
}
