import random
import ./layouts { Change, Layout, Link, Miss }
import ./network { Network, Outcome, Setup }
import ./samples {
  any_links, any_weight, collisions_since, data_in, every_miss, expect_turns, outcomes_of,
}
import ./settings { MaxDrift }
import ./slots { no_slot }

// The command's default settings.
fn usual(cycles: Int, seed: Int) -> Setup { Setup { cycles, seed, max_drift: 20 } }

test "weights count along a chain, between hidden rivals as between neighbors" {
  layout = layouts.parse("radio a weight=6\nradio b c d e f\nchain a b c d e f")
  outcomes = outcomes_of(layout, usual(200, each(0..10)))
  for rival in [1, 2] {
    expect data_in(outcomes, 0, 199) > 2 * data_in(outcomes, rival, 199)
  }
}

test "radios of weight 0 make way, even in pairs" {
  layout = layouts.parse("""
    radio a weight=9
    radio b
    radio u v w x y z weight=0
    link a b u v w x
    chain x y z
    change b weight=81 at=300
    """)
  outcomes = outcomes_of(layout, usual(3000, each(0..10)))
  expect data_in(outcomes, 1, 2999) > 3 * data_in(outcomes, 0, 2999)
}

test "a light newcomer gets a turn among 29 heavy radios" {
  names = List.filled_by(29, id => "r{id}")
  star = names[1..].map(name => "link r0 {name}\n").join("") + "link r0 new"
  links = each("link new {names.join(" ")}", star)
  newcomer = "radio new wakes=30.5 start={each("eager", "listening")}"
  layout = layouts.parse("radio {names.join(" ")} weight=100\n{newcomer}\n{links}")
  outcomes = outcomes_of(layout, usual(150, each(0..2)))
  expect collisions_since(outcomes, 50) == 0
  expect_turns(layout, outcomes, 60, 150)
}

test "a light radio keeps sending data while it has a long way to move" {
  layout = layouts.parse(
    "radio a weight=100\nradio b c d e f g\nchain a b c d e f g a\nchange c e weight=100 at=50"
  )
  expect_turns(layout, outcomes_of(layout, usual(150, each(0..20))), 60, 150)
}

test "any weights settle, and changing them causes no collision, even with a miss" (seed: u32) {
  var rng = random.new(seed)
  var layout = any_links(edit rng, rng.between(2, if rng.chance(0.1) { 30 } else { 10 }))
  for edit station in layout.stations {
    station.weight = any_weight(edit rng)
    for _ in 0..rng.below(4) {
      station.changes.push(Change {
        weight: any_weight(edit rng),
        at: rng.between(80 * cycle, 86 * cycle),
      })
    }
  }

  (a, b) = layout.links.keys()[rng.below(layout.links.size)]
  (listener, sender) = if rng.chance(0.5) { (a, b) } else { (b, a) }
  layout.misses = [Miss { listener, sender, at: rng.between(79 * cycle, 90 * cycle) }]
  outcomes = outcomes_of(layout, usual(140, seed))
  expect outcomes.sum(each => each.missed_by) == 1
  expect collisions_since(outcomes, 40) == 0
  expect_turns(layout, outcomes, 120, 140)
}

test "weights that swing to their extremes cause no collision, whichever beacon is missed" {
  links = each("link a b c d", "chain a b c\nlink b d", "chain a b c d")
  var layout = layouts.parse("""
    radio a weight=100
    radio b weight=0
    radio c d
    {links}
    change a weight=0 at=30
    change c weight=100 at=30
    change a b weight=100 at=33
    """)
  setup = usual(45, each(0..4))
  for miss in every_miss(layout, setup).filter(each => each.at >= 29 * cycle) {
    layout.misses = [miss]
    expect collisions_since(outcomes_of(layout, setup), 20) == 0
  }
}

// Radios with these weights, all within two hops, share by weight what their beacons and guards
// leave, in each of the last ten cycles. Each is allowed a fifth of a point, and a tenth for each
// radio of weight 0. Around a steady radio they settle more slowly, so they're allowed a whole
// point.
fn expect_shares(layout: Layout, setup: Setup, weights: [Int]) {
  left = cycle - weights.size * (2000 + 2 * Network.new(layout, setup).config.guard)
  tenths = if layout.stations.any(station => station.is_steady) { 10 } else { 2 }
  tolerance = 1000 * (tenths + weights.count(weight => weight == 0))
  from = setup.cycles - 10
  outcomes = outcomes_of(layout, setup).filter(each => each.sent.end > from * cycle)
  expect collisions_since(outcomes, from) == 0
  for id, weight in weights {
    share = if weight == 0 { 0 } else { left * weight / weights.sum() }
    for number in from..setup.cycles {
      sent = data_in(outcomes, id, number)
      expect (sent > 0) == (weight > 0) and (sent - share).abs() <= tolerance
    }
  }
}

test "radios within two hops share by weight after a wake, a departure and changes" (seed: u32) {
  var rng = random.new(seed)
  size = rng.between(2, 10)
  var layout = any_links(edit rng, size + 1)
  for id in 1..=size { layout.links[(0, id)] = Link {} }
  layout.stations[size].leaves = rng.between(1, 100 * cycle)
  layout.stations[rng.below(size)].wakes = rng.below(100 * cycle)
  for edit station in layout.stations {
    station.weight = any_weight(edit rng)
    station.changes = [Change { weight: any_weight(edit rng), at: rng.below(100 * cycle) }]
  }

  weights = layout.stations[..size].map(station => Int(station.changes[0].weight))
  expect_shares(layout, usual(600, seed), weights)
  layout.stations[rng.below(size)].is_steady = true
  expect_shares(layout, usual(600, seed), weights)
}

test "nearly the whole cycle passes from one radio to another, through eight light ones" {
  light = each(0, 1)
  star = "link s a\nlink s b\nchain t s u\nchain v s w\nchain x s y\nlink s z"
  var layout = layouts.parse("""
    radio a weight=100
    radio b
    radio s t u v w x y z weight={light}
    {each("link a b s t u v w x y z", star)}
    change a weight=1 at=200
    change b weight=100 at=200
    """)
  steady: Int? = each(none, 0, 1, 2, 9)
  if steady is some(id) { layout.stations[id].is_steady = true }
  expect_shares(layout, usual(700, each(0..5)), [1, 100] + List.filled(8, light))
}

test "fair slots never overlap, and a pair's fill the cycle exactly" (
  places: List<(Phase, Weight)>,
  guard: u16,
  worst_drift: MaxDrift,
  is_group: Bool,
) {
  var all = List<Turn>()
  for (beacon, weight) in places {
    all.push(Turn { radio: u32(all.size), beacon, slot: no_slot, weight })
  }

  roster = if is_group { roster_of(all.map(turn => RadioId(turn.radio))) } else { 0 }
  for edit turn in all { turn.roster = roster }
  config = Config { beacon_length: 2000, guard, patience: 8, worst_drift }
  fair = all.filter_map(turn => {
    rivals = all.filter(other => other.radio != turn.radio)
    by_weight(turn.radio, turn.weight, turn.is_steady, config, rivals)
      ?.fair_slot(turn.beacon, rivals)
  })

  for i, slot in fair { expect not fair[..i].any(other => other.overlaps(slot)) }
  if fair.size == 2 { expect fair[0].length + fair[1].length == cycle }
}
