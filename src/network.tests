import ./layouts { Link, Miss, Station }
import ./plain_network
import ./samples {
  add_any_weights, any_busy_layout, any_links, any_setup, collisions_since, data_in, every_miss,
  outcomes_of,
}
import ./slots { Slot, no_slot, phase_of }
import ./turns { Turn }

fn run(layout_text: Str, setup: Setup) -> List<Outcome> {
  outcomes_of(layouts.parse(layout_text), setup)
}

// Whether the radio has one of `parts` equal turns, less its beacon and guards, to within 0.1%.
fn has_share(outcomes: [Outcome], sender: RadioId, number: Int, parts: Int) -> Bool {
  (data_in(outcomes, sender, number) - (cycle / parts - 2008)).abs() <= 1000
}

test "radios that start in lockstep spread out to equal shares" {
  outcomes =
    run("radio a b c d e start=eager\nlink a b c d e", Setup { cycles: 60, seed: each(0..10) })
  expect outcomes[..5].all(each => each.collision is not none)
  expect collisions_since(outcomes, 20) == 0
  for id in 0..5 { expect has_share(outcomes, id, 59, 5) }
}

test "a crowd of 50 in lockstep settles" {
  names = List.filled_by(50, id => "r{id}").join(" ")
  outcomes = run("radio {names} start=eager\nlink {names}", Setup { cycles: 30 })
  expect collisions_since(outcomes, 20) == 0
  for id in 0..50 { expect data_in(outcomes, id, 29) > 0 }
}

test "hidden rivals in lockstep find each other through their neighbor" {
  layout = "radio a c start=eager\nradio b\nchain a b c"
  outcomes = run(layout, Setup { cycles: 50, seed: each(0..10) })
  expect outcomes[0].collision?.listener == 2
  expect collisions_since(outcomes, 20) == 0
  for id in 0..3 { expect has_share(outcomes, id, 49, 3) }
}

test "a newcomer gets a share, and gives it back when it leaves" {
  layout = "radio a b c\nradio new wakes=30 leaves=70\nlink a b c new"
  outcomes = run(layout, Setup { cycles: 110, seed: each(0..10) })
  expect collisions_since(outcomes, 40) == 0
  expect outcomes.all(each => each.sent.sender != 3 or 33 * cycle <= each.sent.start < 70 * cycle)
  for id in 0..4 { expect has_share(outcomes, id, 69, 4) }
  for id in 0..3 { expect has_share(outcomes, id, 109, 3) }
}

test "a newcomer joins two networks whose data drowns each other out" {
  layout = "radio a b d e\nradio c wakes=20\nchain a b c d e"
  outcomes = run(layout, Setup { cycles: 60, seed: each(0..20) })
  expect collisions_since(outcomes, 35) == 0
  for id in 0..5 { expect data_in(outcomes, id, 59) > cycle / 6 }
}

test "a radio that leaves stops its data at once, but finishes its beacon" {
  layout = "radio a b\nlink a b"
  setup = Setup { cycles: 20 }
  kind = each(Kind.all)
  cut = run(layout, setup).map(each => each.sent).last_where(sent => {
    sent.sender == 0 and sent.kind == kind and sent.end < 18 * cycle
  }) else panic("a sends both kinds")

  var leaving = layouts.parse(layout)
  leaving.stations[0].leaves = cut.start + 1000
  last = outcomes_of(leaving, setup).last_where(each => each.sent.sender == 0)?.sent
  expect last == if kind is :beacon { cut } else { Transmission { ..cut, end: cut.start + 1000 } }
}

test "radios don't collide at a neighbor that has left" {
  // Once they've forgotten b, a and c have no reason to keep apart.
  layout = "radio w a c z\nradio b leaves=20\nchain w a b c z"
  outcomes = run(layout, Setup { cycles: 60 })
  data = outcomes.map(each => each.sent).filter(sent => sent.kind is :data)
  expect data.any(a => {
    a.sender == 1 and data.any(c => c.sender == 2 and a.start < c.end and c.start < a.end)
  })

  expect collisions_since(outcomes, 15) == 0
}

test "the time of a radio that left is kept for as long as patience says, and then used" {
  patience: Patience = each(3, 8, 20)
  outcomes = run("radio a b\nradio c leaves=40\nlink a b c", Setup { cycles: 80, patience })
  for number in 39..39 + patience {
    expect has_share(outcomes, 0, number, 3) and has_share(outcomes, 1, number, 3)
  }

  // Each has to forget c, hear that the other has, and have its new claim reported back.
  expect data_in(outcomes, 0, 44 + patience) + data_in(outcomes, 1, 44 + patience) > 4 * cycle / 5
}

test "each miss line takes one beacon, in order of time" {
  (times, missed): (List<Int>, List<Int>) = each(
    ([12, 15], [12, 15]),
    ([15, 12], [12, 15]),
    ([15, 18, 12], [12, 15, 18]),
    ([12, 12], [12, 13]),
  )
  misses = times.map(at => "miss a b at={at}").join("\n")
  outcomes = run("radio a b\nlink a b\n{misses}", Setup { cycles: 20 })
  expect outcomes
      .filter(each => each.missed_by > 0)
      .map(each => { (Int(each.sent.sender), each.sent.start / cycle) })
    == missed.map(number => (1, number))
}

test "a radio that's alone sends beacons and no data" {
  outcomes = run("radio a", Setup { cycles: 10 })
  expect outcomes.size >= 7 and outcomes.all(each => each.sent.kind is :beacon)
}

test "a link loses about the share of beacons that it's told to" {
  layout = "radio a b c d\nlink a b\nlink c d loss=10"
  outcomes = run(layout, Setup { cycles: 1000, loss: 30.0 })
  expect 540 < outcomes.count(each => each.sent.sender < 2 and each.missed_by == 1) < 660
  expect 160 < outcomes.count(each => each.sent.sender >= 2 and each.missed_by == 1) < 240
}

test "a seed repeats its run, and another seed doesn't" {
  layout = "radio a b c\nchain a b c"
  setup = Setup { cycles: 20, loss: 20.0, max_drift: 100 }
  expect run(layout, setup) == run(layout, setup)
  expect run(layout, setup) != run(layout, Setup { ..setup, seed: 2 })
}

// Whether radio a notices b's transmission, which its own beacon from 10,000 to 12,000 spoils.
fn is_noticed(kind: Kind, start: Int, end: Int) -> Bool {
  layout = layouts.parse("radio a b start=eager\nlink a b") catch _ { panic("it's valid") }
  var network = Network.new(layout, Setup { cycles: 1 })
  blank = Beacon { turn: Turn { radio: 0, beacon: 0, slot: no_slot }, overheard: [] }
  network.begin(0, 10_000, 12_000, blank)
  network.begin(1, start, end, if kind is :beacon { blank } else { none })
  expect network.finish(1).collision is not none
  edit listener = network.nodes[0].radio
  :send_beacon(_, beacon) = listener.act(listener.next_beacon) else panic("a beacon was due")
  not beacon.noise.is_empty()
}

test is_noticed {
  :beacon, 10_000, 12_000 => false
  :beacon, 9000, 11_000   => false
  :beacon, 10_001, 12_001 => true
  :data, 10_000, 12_000   => false
  :data, 10_500, 10_600   => false
  :data, 9999, 12_000     => true
  :data, 10_000, 12_001   => true
}

// Eight radios with any links at all, in any order. Some wake at a multiple of three cycles, and
// the rest start in lockstep.
fn any_arrivals(edit rng: random.Rng) -> Layout {
  var layout = any_links(edit rng, 8)
  arrivals = rng.between(0, 8)
  for id, edit station in layout.stations {
    if id < arrivals { station.wakes = 3 * rng.below(8) * cycle } else { station.is_eager = true }
  }

  // The first pair is the one that's always linked, so that may go too.
  var pairs = copy layout.links.keys()[rng.below(2)..]
  rng.shuffle(edit pairs)
  layout.links = Map.of(pairs, ends => (ends, Link {}))
  layout
}

test "any layout settles, and then has no collisions despite drift and losses" (
  seed: u32,
  is_lossy: Bool,
  max_drift: u8,
) {
  var rng = random.new(seed)
  layout = any_arrivals(edit rng)
  setup = Setup { cycles: 80, seed, max_drift, loss: if is_lossy { 15.0 } else { 0.0 } }
  outcomes = outcomes_of(layout, setup)
  expect collisions_since(outcomes, 60) == 0
  for (a, b) in layout.links.keys() {
    expect data_in(outcomes, a, 79) > cycle / 50 and data_in(outcomes, b, 79) > cycle / 50
  }
}

test "one missed beacon in a settled network changes nothing that's sent" {
  layout = "radio a b c d\nchain a b c d"
  setup = Setup { cycles: 130, patience: 3 }
  link = each("a b", "b a", "b c", "c b", "c d", "d c")
  with_miss = run("{layout}\nmiss {link} at=120", setup)
  expect with_miss.sum(each => each.missed_by) == 1
  expect with_miss.map(each => each.sent) == run(layout, setup).map(each => each.sent)
}

test "one missed beacon causes no collision while the turns are still moving" {
  layout = "radio a b c d e\nchain a b c d e\nlink b d"
  setup = Setup { cycles: 25, patience: 3, max_drift: 100, seed: each(0..4) }
  expect collisions_since(run(layout, setup), 6) == 0
  for link in ["a b", "b a", "b c", "c b", "b d", "d b", "c d", "d c", "d e", "e d"] {
    for at in 6..16 {
      outcomes = run("{layout}\nmiss {link} at={at}", setup)
      expect outcomes.sum(each => each.missed_by) == 1
      expect collisions_since(outcomes, 6) == 0
    }
  }
}

fn Node.in_true_time(self, slot: Slot, now: Int) -> Slot {
  slot.shifted(phase_of(now - @clock.reading(now)))
}

// The slot that one beacon claimed, in true time.
data Claim { sent: Transmission, has_collided: Bool, slot: Slot }

fn claims_of(layout: Layout, setup: Setup) -> List<Claim> {
  var network = Network.new(layout, setup), claims = List<Claim>()
  while network.next_outcome() is some(outcome) {
    sent = outcome.sent
    if sent.kind is :data { continue }
    node = network.nodes[sent.sender]
    slot = node.in_true_time(node.radio.slot, sent.start)
    claims.push(Claim { sent, has_collided: outcome.collision is not none, slot })
  }

  claims
}

// A radio that missed one of a neighbor's last two beacons heard the other, so it has to keep clear
// of one of them, however lately either radio woke. Drift may take up to `guard`.
fn expect_no_time_taken(layout: Layout, claims: [Claim], guard: Length) {
  var earlier = layout.stations.map(_ => List<Claim>())
  for new in claims {
    for id, station in layout.stations {
      is_on = new.sent.start < (station.leaves else Int.max_value())
      if not is_on or not layout.links.has(pair(id, new.sent.sender)) { continue }
      [a, b] = earlier[id].last_items(2) else continue
      if a.has_collided or b.has_collided { continue }
      expect not [a, b].all(held => held.slot.trimmed(guard).overlaps(new.slot))
    }

    earlier[new.sent.sender].push(new)
  }
}

// A newcomer's beacons can land on data, and it can hear two radios that never were rivals. But
// data never meets a neighbor's data, nor a rival's at a radio that was there from the start.
fn expect_no_data_meets(layout: Layout, outcomes: [Outcome]) {
  lost = outcomes
    .filter(each => each.sent.kind is :data and each.collision is not none)
    .map(each => each.sent)
  for a in lost {
    for b in lost.filter(b => a.sender < b.sender and a.start < b.end and b.start < a.end) {
      expect not layout.links.has((a.sender, b.sender))
      for id, station in layout.stations {
        is_shared = layout.links.has(pair(id, a.sender)) and layout.links.has(pair(id, b.sender))
        if is_shared and station.wakes == 0 {
          expect (station.leaves else Int.max_value()) < max(a.end, b.end)
        }
      }
    }
  }
}

test "one missed beacon takes nobody's time, in any layout, as radios join and leave" (seed: u32) {
  var rng = random.new(seed)
  size = rng.between(4, 7)
  var layout = any_links(edit rng, size)
  (leaver, newcomer) = (size - 2, size - 1)
  for id in [leaver, newcomer] { layout.links[(rng.below(id), id)] = Link {} }
  layout.stations[leaver].leaves = rng.between(26 * cycle, 38 * cycle)
  has_newcomer = rng.chance(0.7)
  if has_newcomer {
    layout.stations[newcomer].wakes = rng.between(30 * cycle, 34 * cycle)
  }

  setup = Setup { cycles: 60, seed, max_drift: 100, patience: 3 }
  guard = Network.new(layout, setup).config.guard
  var missed = 0
  for (a, b) in layout.links.keys() {
    for (listener, sender) in [(a, b), (b, a)] {
      layout.misses = [Miss { listener, sender, at: rng.between(25 * cycle, 42 * cycle) }]
      expect_no_time_taken(layout, claims_of(layout, setup), guard)
      outcomes = outcomes_of(layout, setup).filter(each => each.sent.start >= 25 * cycle)
      missed += outcomes.sum(each => each.missed_by)
      expect_no_data_meets(layout, outcomes)
      expect collisions_since(outcomes, if has_newcomer { 55 } else { 25 }) == 0
      if a != leaver and b != leaver {
        expect data_in(outcomes, a, 59) > cycle / 50 and data_in(outcomes, b, 59) > cycle / 50
      }
    }
  }

  expect missed >= 2
}

test "a newcomer that misses any one beacon leaves its neighbor's time alone" {
  start = each("eager", "listening")
  wakes = each("20", "20.25", "20.5", "20.75")
  miss = "miss {each("new a", "a new", "new b", "b new")} at={each(20..27)}"
  layout = layouts.parse("radio a b\nradio new wakes={wakes} start={start}\nlink a b new\n{miss}")
  setup = Setup { cycles: 50, patience: 3 }
  expect_no_time_taken(layout, claims_of(layout, setup), 0)
  outcomes = outcomes_of(layout, setup)
  expect outcomes.sum(each => each.missed_by) == 1
  expect_no_data_meets(layout, outcomes)
  for id in 0..3 { expect has_share(outcomes, id, 49, 3) }
}

// No beacon claims time that a neighbor is free to send data in, however lately the neighbor got
// it. The only excuse is that one of the two lost two beacons in a row. Drift may take up to a
// guard.
fn expect_no_usable_time_claimed(layout: Layout, setup: Setup) {
  var network = Network.new(layout, setup)
  var usable = layout.stations.map(_ => no_slot), lost_in_a_row = layout.stations.map(_ => 0)
  while network.next_outcome() is some(Outcome { sent, collision, missed_by }) {
    if sent.kind is :beacon {
      sender = network.nodes[sent.sender]
      claimed = sender.in_true_time(sender.radio.slot, sent.start)
      for id, node in network.nodes {
        if not layout.links.has(pair(id, sent.sender)) or not node.is_on_throughout(sent) {
          continue
        }

        if lost_in_a_row[id] >= 2 or lost_in_a_row[sent.sender] >= 2 { continue }
        expect not claimed.overlaps(usable[id])
      }

      is_lost = collision is not none or missed_by > 0
      lost_in_a_row[sent.sender] = if is_lost { lost_in_a_row[sent.sender] + 1 } else { 0 }
    }

    usable = network.nodes.map(node => {
      node.in_true_time(node.radio.confirmed_slot(), sent.end).trimmed(network.config.guard)
    })
  }
}

test "a radio that wakes late and misses a neighbor's first claim leaves that time alone" {
  layout = layouts.parse("radio a b\nradio c wakes=1\nchain a b c\nmiss c b at=4")
  for seed in 0..100 {
    setup = Setup { cycles: 12, seed }
    expect outcomes_of(layout, setup).sum(each => each.missed_by) == 1
    expect_no_usable_time_claimed(layout, setup)
  }
}

// Radios that wake within `span` cycles, each linked to one or two of those before it. The first
// may leave.
fn any_staggered_layout(edit rng: random.Rng, span: Int) -> Layout {
  var layout = Layout {}
  for id in 0..rng.between(3, 6) {
    wakes = rng.below(span * cycle)
    layout.stations.push(Station { name: "r{id}", wakes, is_eager: rng.chance(0.2) })
    for _ in 0..min(id, rng.between(1, 2)) { layout.links[(rng.below(id), id)] = Link {} }
  }

  if rng.chance(0.3) {
    layout.stations[0].leaves = layout.stations[0].wakes + 6 * cycle
  }

  layout
}

test "whichever beacon is missed, nobody claims time that a neighbor may use" (seed: u32) {
  var rng = random.new(seed)
  for _ in 0..30 {
    // Some wake too close together to know of each other, and some as freed time is shared out.
    span = [2, 3, 10][rng.below(3)]
    var layout = any_staggered_layout(edit rng, span)
    setup = Setup { cycles: span + 7, seed: rng.below(1_000_000), max_drift: 100, patience: 3 }
    for miss in every_miss(layout, setup) {
      layout.misses = [miss]
      expect_no_usable_time_claimed(layout, setup)
    }
  }
}

test "with any weights and one missed beacon, nobody claims a neighbor's time" (seed: u32) {
  var rng = random.new(seed)
  var layout = any_staggered_layout(edit rng, 3)
  add_any_weights(edit layout, edit rng, 14)
  setup = Setup { cycles: 16, seed, max_drift: 100, patience: 3 }
  for miss in every_miss(layout, setup) {
    layout.misses = [miss]
    expect_no_usable_time_claimed(layout, setup)
  }
}

test "a guard that's too small for the drift shows up as collisions" {
  layout = "radio a drift=500\nradio b drift=-500\nlink a b"
  expect collisions_since(run(layout, Setup { cycles: 40 }), 10) == 0
  expect collisions_since(run(layout, Setup { cycles: 40, guard: 0 }), 10) > 0
}

test "the default guard covers bad clocks through long runs of missed beacons" {
  patience: Patience = each(3, 8, 20)
  drift = each(1, 50, 1000)
  var layout = "radio a drift={drift}\nradio b\nradio c drift=-{drift}\nchain a b c\n"

  // b stops hearing a, and then, as its news of a is about to run out, a and c stop hearing b.
  layout.add("miss b a at=30\n".repeat(patience - 2))
  layout.add("miss a b at={28 + patience}\nmiss c b at={28 + patience}\n".repeat(patience - 2))
  setup = Setup { cycles: 80, patience, seed: each(0..4) }
  expect collisions_since(run(layout, setup), 15) == 0
  expect Network.new(layouts.parse(layout), setup).config.guard == drift * (2 * patience + 4) + 4
}

test "each radio has its own clock, with the drift that it's given or any within the limit" {
  names = List.filled_by(100, id => "r{id}").join(" ")
  network =
    Network.new(layouts.parse("radio a drift=-7\nradio {names}"), Setup { cycles: 1, max_drift: 2 })
  expect network.drift_of(0) == -7
  expect Set.of(network.nodes[1..].map(node => Int(node.clock.drift))) == Set.of([-2, -1, 0, 1, 2])
  expect Set.of(network.nodes.map(node => node.clock.first_reading * 10 / cycle)).size == 10
}

test "a link's own loss holds even when it's 0" {
  outcomes = run("radio a b c d\nlink a b\nlink c d loss=0", Setup { cycles: 20, loss: 100.0 })
  beacons = outcomes.filter(each => each.sent.kind is :beacon and each.collision is none)
  expect beacons.size > 60
  expect beacons.all(each => each.missed_by == if each.sent.sender < 2 { 1 } else { 0 })
}

test "hidden rivals never collide over freed time, even when most beacons are lost" {
  layout = "radio a b c d\nradio gone leaves=40\nchain a b c d\nlink gone b c"
  outcomes = run(layout, Setup { cycles: 200, loss: 60.0, patience: 40, seed: each(0..10) })
  expect collisions_since(outcomes, 40) == 0
  expect outcomes.count(each => each.sent.kind is :data and each.sent.start > 100 * cycle) > 700
}

test "the collisions are those that a search of the whole run finds" (seed: u32) {
  var rng = random.new(seed)
  layout = any_arrivals(edit rng)

  // With no guard, drift makes slots overlap by just a few ticks.
  outcomes = outcomes_of(layout, Setup { cycles: 25, seed, max_drift: 5, guard: 0 })
  var in_range = [[false; 8]; 8]
  for (a, b) in layout.links.keys() {
    in_range[a][b] = true
    in_range[b][a] = true
  }

  for Outcome { sent, collision, .. } in outcomes {
    others = outcomes.map(each => each.sent).filter(other => {
      other != sent and other.start < sent.end and sent.start < other.end
    })

    expect others.all(other => other.sender != sent.sender)
    victims = [0, 1, 2, 3, 4, 5, 6, 7].filter(
      id => id != sent.sender
        and in_range[id][sent.sender]
        and layout.stations[id].wakes <= sent.start
        and others.any(other => other.sender == id or in_range[id][other.sender])
    )
    expect if collision is some(found) { victims.has(found.listener) } else { victims.is_empty() }
  }
}

// The plain simulator's run, with the clocks and the chances that the real one would draw.
fn plain_outcomes_of(layout: Layout, setup: Setup) -> List<Outcome> {
  clocks = Network.new(layout, setup).nodes.map(node => node.clock)
  config = Config {
    beacon_length: setup.beacon_length,
    guard: setup.guard else panic("the test gives a guard"),
    patience: setup.patience,
    worst_drift: clocks.map(clock => clock.drift.abs()).max() else panic("there are radios"),
  }

  radios = List.filled_by(clocks.size, id => {
    rng = random.stream(setup.seed, id + 1)
    now = clocks[id].reading(layout.stations[id].wakes)
    var radio = if layout.stations[id].is_eager {
      Radio.eager(id, config, rng, now)
    } else {
      Radio.new(id, config, rng, now)
    }

    if layout.stations[id].is_steady { radio.make_steady() }
    radio
  })

  plain_network.run(layout, setup.cycles, clocks, radios)
}

test "a run is the same as a plain simulator's, as radios come, go and miss beacons" (seed: u32) {
  var rng = random.new(seed)
  layout = any_busy_layout(edit rng, 16)
  setup = any_setup(edit rng, 16)
  expect outcomes_of(layout, setup) == plain_outcomes_of(layout, setup)
}

test "a run with weights that change is the same as a plain simulator's" (seed: u32) {
  var rng = random.new(seed)
  var layout = any_busy_layout(edit rng, 16)
  add_any_weights(edit layout, edit rng, 16)
  setup = any_setup(edit rng, 16)
  expect outcomes_of(layout, setup) == plain_outcomes_of(layout, setup)
}

test "a run with steady radios is the same as a plain simulator's" (seed: u32) {
  var rng = random.new(seed)
  var layout = any_busy_layout(edit rng, 30)
  for edit station in layout.stations { station.is_steady = rng.chance(0.6) }
  setup = any_setup(edit rng, 30)
  expect outcomes_of(layout, setup) == plain_outcomes_of(layout, setup)
}

test "a run is the same as a plain simulator's if a departure or a miss is at a beacon's edge" {
  var layout = layouts.parse("radio a c start=eager\nradio b\nchain a b c")
  setup = Setup { cycles: 12, guard: 4 }
  beacons = outcomes_of(layout, setup)
    .filter(each => { each.sent.sender == 0 and each.sent.kind is :beacon })

  expect beacons[0].collision is not none and beacons[8].collision is none
  beacon = beacons[each(0, 8)].sent
  time = max(each(beacon.start, beacon.end) + each(-1, 0, 1), 1)
  match each("sender leaves", "listener leaves", "miss") {
    "sender leaves" => layout.stations[0].leaves = time
    "listener leaves" => layout.stations[2].leaves = time
    else => layout.misses.push(Miss { listener: 2, sender: 0, at: time })
  }

  expect outcomes_of(layout, setup) == plain_outcomes_of(layout, setup)
}

test "a radio of weight 0 sends no data, and still keeps hidden rivals apart" {
  layout = "radio a c start=eager\nradio gateway weight=0\nchain a gateway c"
  outcomes = run(layout, Setup { cycles: 50, seed: each(0..10) })
  expect outcomes.all(each => each.sent.sender != 2 or each.sent.kind is :beacon)
  expect collisions_since(outcomes, 20) == 0
  for id in 0..2 { expect data_in(outcomes, id, 49) > cycle / 4 }
}

test "a radio takes up a weight at its first beacon from that time on" {
  var layout = layouts.parse("radio a b\nlink a b")
  setup = Setup { cycles: 20 }
  beacons = outcomes_of(layout, setup)
    .map(each => each.sent)
    .filter(sent => sent.sender == 0 and sent.kind is :beacon)
  (delay, taken_up) = each((-1, 10), (0, 10), (1, 11))
  layout.stations[0].changes = [Change { weight: 0, at: beacons[10].start + delay }]
  last_data =
    outcomes_of(layout, setup).last_where(each => each.sent.sender == 0 and each.sent.kind is :data)
  expect last_data?.sent.end == beacons[taken_up].start
}
