// Generated layouts, and runs of them, for the tests of several modules.
import random
import ./layouts { Change, Layout, Link, Miss, Station }
import ./network { Network, Outcome, Setup }
import ./slots { cycle }
import ./turns { RadioId, Weight }

pub fn outcomes_of(layout: Layout, setup: Setup) -> List<Outcome> {
  var network = Network.new(layout, setup), outcomes = List<Outcome>()
  while network.next_outcome() is some(outcome) { outcomes.push(outcome) }
  outcomes
}

pub fn collisions_since(outcomes: [Outcome], first_cycle: Int) -> Int {
  outcomes.count(each => each.collision is not none and each.sent.start >= first_cycle * cycle)
}

pub fn beacon_times(outcomes: [Outcome], id: RadioId) -> List<Int> {
  outcomes
    .filter(each => each.sent.sender == id and each.sent.kind is :beacon)
    .map(each => Int(each.sent.start))
}

// Each move of a radio's beacon from a cycle on, by its own clock, which has the given drift. So a
// radio holds its place if there are none. A drifting clock rounds each gap to a true tick, and a
// fast one can skip the reading at which a beacon is due, so less than a tick isn't a move.
pub fn moves_since(
  outcomes: [Outcome],
  id: RadioId,
  first_cycle: Int,
  drift: Int = 0,
) -> List<Int> {
  rate = cycle + drift
  times = beacon_times(outcomes, id).filter(time => time >= first_cycle * cycle)
  millionths =
    List.filled_by(times.size - 1, at => (times[at + 1] - times[at]) * rate - cycle * cycle)
  millionths.filter(move => move.abs() >= max(rate, cycle)).map(move => move / cycle)
}

// The ticks of data that a radio sent in one cycle.
pub fn data_in(outcomes: [Outcome], sender: RadioId, number: Int) -> Int {
  outcomes.filter(each => each.sent.sender == sender and each.sent.kind is :data).sum(each => {
    max(min(each.sent.end, (number + 1) * cycle) - max(each.sent.start, number * cycle), 0)
  })
}

// Each radio with a link and a weight above 0 sends data in every one of these cycles, and each
// other radio in none of them. The weights are those at the end.
pub fn expect_turns(layout: Layout, outcomes: [Outcome], from: Int, to: Int) {
  var turns = layout.stations.map(_ => Set<Int>())
  for Outcome { sent, .. } in outcomes {
    for number in sent.start / cycle..=(sent.end - 1) / cycle {
      if sent.kind is :data and from <= number < to { turns[sent.sender].add(number) }
    }
  }

  var wrong = List<Text>()
  for id, station in layout.stations {
    has_link = layout.links.keys().any(((a, b)) => a == id or b == id)
    due = if has_link and station.weight_at(to * cycle) > 0 { to - from } else { 0 }
    if turns[id].size != due {
      wrong.push("{station.name} had {turns[id].size} turns, not {due}")
    }
  }

  expect wrong == []
}

// Each way in which one beacon of a run could be missed.
pub fn every_miss(layout: Layout, setup: Setup) -> List<Miss> {
  var misses = List<Miss>()
  for Outcome { sent, .. } in outcomes_of(layout, setup) {
    for listener in 0..layout.stations.size {
      if sent.kind is :beacon and layout.links.has(layouts.pair(listener, sent.sender)) {
        misses.push(Miss { listener, sender: sent.sender, at: sent.start })
      }
    }
  }

  misses
}

// Radios that all wake at 0, linked as sparsely or as densely as chance has it. The first two are
// always linked.
pub fn any_links(edit rng: random.Rng, size: Int) -> Layout {
  var layout = Layout {}
  density = rng.float()
  for id in 0..size {
    layout.stations.push(Station { name: "r{id}", is_eager: rng.chance(0.5) })
    for other in 0..id {
      if id == 1 or rng.chance(density) { layout.links[(other, id)] = Link {} }
    }
  }

  layout
}

// Radios that come and go at any tick, some after the run's end, with dead links and missed
// beacons.
pub fn any_busy_layout(edit rng: random.Rng, cycles: Int) -> Layout {
  var layout = any_links(edit rng, rng.between(2, 6))
  for edit station in layout.stations {
    if rng.chance(0.4) { station.wakes = rng.below((cycles + 2) * cycle) }
    if rng.chance(0.4) {
      station.leaves = station.wakes + rng.between(1, cycles * cycle)
    }
  }

  for (a, b) in layout.links.keys() {
    if rng.chance(0.1) { layout.links[(a, b)] = Link { loss: 100.0 } }
    for _ in 0..rng.below(4) {
      (listener, sender) = if rng.chance(0.5) { (a, b) } else { (b, a) }
      layout.misses.push(Miss { listener, sender, at: rng.below(cycles * cycle) })
    }
  }

  layout
}

// Long beacons, bad clocks and small guards make every kind of collision common.
pub fn any_setup(edit rng: random.Rng, cycles: Int) -> Setup {
  Setup {
    cycles,
    seed: rng.below(1_000_000),
    max_drift: [0, 5, 10_000][rng.below(3)],
    beacon_length: [1, 2000, 50_000][rng.below(3)],
    guard: [0, 4, 1000][rng.below(3)],
    patience: rng.between(3, 6),
  }
}

// The extremes are the hardest, so they come up most.
pub fn any_weight(edit rng: random.Rng) -> Weight {
  Weight([0, 1, 100, rng.between(0, 100)][rng.below(4)])
}

// Gives every radio a weight and up to three changes, which may tie or come after the run.
pub fn add_any_weights(edit layout: Layout, edit rng: random.Rng, cycles: Int) {
  for edit station in layout.stations {
    station.weight = any_weight(edit rng)
    for _ in 0..rng.below(4) {
      at = rng.below(2 * cycles + 4) * cycle / 2
      station.changes.push(Change { weight: any_weight(edit rng), at })
    }
  }
}
