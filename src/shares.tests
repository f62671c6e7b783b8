import random
import ./layouts { Change, Layout, Miss }
import ./network { Outcome, Setup }
import ./samples { any_links, any_weight, collisions_since, data_in, outcomes_of }

// The command's default settings.
fn usual(cycles: Int, seed: Int) -> Setup { Setup { cycles, seed, max_drift: 20 } }

// Every radio with a link and a weight above 0 sends data in each of these cycles, and no other.
fn expect_turns(layout: Layout, outcomes: [Outcome], from: Int, to: Int) {
  recent = outcomes.filter(each => each.sent.end > from * cycle)
  for id, station in layout.stations {
    has_link = layout.links.keys().any(((a, b)) => a == id or b == id)
    has_turn = has_link and station.weight_at(to * cycle) > 0
    for number in from..to { expect (data_in(recent, id, number) > 0) == has_turn }
  }
}

test "weights count along a chain, between hidden rivals as between neighbors" {
  layout = layouts.parse("radio a weight=6\nradio b c d e f\nchain a b c d e f")
  outcomes = outcomes_of(layout, usual(200, each(0..10)))
  for rival in [1, 2] {
    expect data_in(outcomes, 0, 199) > 2 * data_in(outcomes, rival, 199)
  }
}

test "radios of weight 0 make way, even in pairs" {
  layout = layouts.parse("""
    radio a weight=9
    radio b
    radio u v w x y z weight=0
    link a b u v w x
    chain x y z
    change b weight=81 at=300
    """)
  outcomes = outcomes_of(layout, usual(3000, each(0..10)))
  expect data_in(outcomes, 1, 2999) > 3 * data_in(outcomes, 0, 2999)
}

test "a light newcomer gets a turn among 29 heavy radios" {
  names = List.filled_by(29, id => "r{id}")
  star = names[1..].map(name => "link r0 {name}\n").join("") + "link r0 new"
  links = each("link new {names.join(" ")}", star)
  newcomer = "radio new wakes=30.5 start={each("eager", "listening")}"
  layout = layouts.parse("radio {names.join(" ")} weight=100\n{newcomer}\n{links}")
  outcomes = outcomes_of(layout, usual(150, each(0..2)))
  expect collisions_since(outcomes, 50) == 0
  expect_turns(layout, outcomes, 60, 150)
}

test "a light radio keeps sending data while it has a long way to move" {
  layout = layouts.parse(
    "radio a weight=100\nradio b c d e f g\nchain a b c d e f g a\nchange c e weight=100 at=50"
  )
  expect_turns(layout, outcomes_of(layout, usual(150, each(0..20))), 60, 150)
}

test "any weights settle, and changing them causes no collision, even with a miss" (seed: u32) {
  var rng = random.new(seed)
  var layout = any_links(edit rng, rng.between(2, if rng.chance(0.1) { 30 } else { 10 }))
  for edit station in layout.stations {
    station.weight = any_weight(edit rng)
    for _ in 0..rng.below(4) {
      station.changes.push(Change {
        weight: any_weight(edit rng),
        at: rng.between(80 * cycle, 86 * cycle),
      })
    }
  }

  (a, b) = layout.links.keys()[rng.below(layout.links.size)]
  (listener, sender) = if rng.chance(0.5) { (a, b) } else { (b, a) }
  layout.misses = [Miss { listener, sender, at: rng.between(79 * cycle, 90 * cycle) }]
  outcomes = outcomes_of(layout, usual(140, seed))
  expect outcomes.sum(each => each.missed_by) == 1
  expect collisions_since(outcomes, 40) == 0
  expect_turns(layout, outcomes, 120, 140)
}
