import random
import ./air { Kind }
import ./layouts
import ./network { Setup }
import ./samples { add_any_weights, any_busy_layout, any_setup, outcomes_of }

fn sample_network() -> Network {
  layout = layouts.parse("radio a drift=-3\nradio b wakes=2\nradio c wakes=9\nchain a b c")
  Network.new(layout, Setup { cycles: 4 })
}

fn sent_by(sender: RadioId, kind: Kind, start: Int, end: Int) -> Transmission {
  Transmission { sender, kind, start, end }
}

const clash = Outcome {
  sent: sent_by(0, :data, 2_000_050, 2_100_000),
  collision: Collision { listener: 1, culprit: sent_by(1, :beacon, 2_050_000, 2_052_000) },
}

test "airtime is split at the end of a cycle, and leaves out beacons and data that collided" {
  network = sample_network()
  var report = Report.new(network, Style {})
  report.add(clash)
  report.add(Outcome { sent: sent_by(0, :beacon, 2_700_000, 2_702_000), missed_by: 1 })
  report.add(Outcome { sent: sent_by(0, :data, 2_900_000, 3_300_000) })
  report.add(Outcome { sent: sent_by(1, :data, 3_500_000, 4_000_000) })
  expect report.airtime_table(network) == """
    Share of airtime, as data that didn't collide
    radio  drift  last cycle  while on  beacons  missed  collided
    a         -3       30.0%     10.0%        1       1         1
    b          0       50.0%     25.0%        0       0         0
    c          0        0.0%  never on        0       0         0

    """
}

test "every collision is counted, and ten are listed unless the user asks for all" {
  network = sample_network()
  (lists_every_collision, listed, rest) =
    each((false, 10, "  and 2 more, which --all-collisions lists\n"), (true, 12, ""))
  var report = Report.new(network, Style { lists_every_collision })
  expect report.collision_list(network) == "Collisions: none\n"
  for _ in 0..12 { report.add(clash) }
  expect report.collision_list(network)
    == "Collisions: 12 lost, the last in cycle 2\n"
      + "  2.000050  a's data was lost at b to b's beacon\n".repeat(listed)
      + rest
}

test "a long burst is among the first ten collisions if it began first, though it ends last" {
  network = sample_network()
  var report = Report.new(network, Style {})
  for _ in 0..10 {
    report.add(Outcome {
      sent: sent_by(1, :beacon, 2_050_000, 2_052_000),
      collision: Collision { listener: 0, culprit: clash.sent },
    })
  }

  report.add(clash)
  expect report.collision_list(network)
    == "Collisions: 11 lost, the last in cycle 2\n"
      + "  2.000050  a's data was lost at b to b's beacon\n"
      + "  2.050000  b's beacon was lost at a to a's data\n".repeat(9)
      + "  and 1 more, which --all-collisions lists\n"
}

test "the timeline ends with the last cycle, and counts collisions in cycles that it skips" {
  var report = Report.new(sample_network(), Style { cycles_per_row: 2 })
  report.add(Outcome { ..clash, sent: sent_by(0, :beacon, 1_000_000, 1_002_000) })
  report.add(clash)
  report.add(Outcome { sent: sent_by(1, :data, 2_875_000, 3_062_500) })
  report.add(Outcome { sent: sent_by(1, :beacon, 3_999_999, 4_001_999) })
  expect report.timeline() == """
    Turns: a letter is a beacon, * several beacons, = data and ! a collision
    cycle                                                                      lost
        0  |                                                                |
        2  |===!==                                                  ========|     2
        3  |====                                                           b|

    """
}

// The lines of the report's section whose title starts this way, without the title.
fn section(printed: Str, title: Str) -> List<Text> {
  found = printed.split_text("\n\n").first_where(each => each.starts_with(title))
    else panic("the report has no such section")
  found.lines()[1..].map(line => "{line}")
}

fn ticks_between(bursts: [Transmission], from: Int, to: Int) -> Int {
  bursts.sum(burst => burst.end.clamp(from, to) - burst.start.clamp(from, to))
}

// Whether a text such as 12.5% is part / whole, to the nearest tenth of a percent.
fn is_share(shown: Str, part: Int, whole: Int) -> Bool {
  tenths = shown.strip_suffix("%")?.replace(".", "").to_int() else return false
  2 * (tenths * whole - 1000 * part).abs() <= whole
}

test "the printed airtime is what a whole run's transmissions add up to" (seed: u32) {
  var rng = random.new(seed)
  layout = any_busy_layout(edit rng, 16)
  setup = any_setup(edit rng, 16)
  network = Network.new(layout, setup)
  rows = section(run(network, Style {}), "Share of airtime")[1..]
  expect rows.size == layout.stations.size
  outcomes = outcomes_of(layout, setup)
  for id, station in layout.stations {
    own = outcomes.filter(each => each.sent.sender == id)

    // No tick can be counted twice.
    for i in 1..own.size { expect own[i - 1].sent.end <= own[i].sent.start }
    intact =
      own.filter(each => each.sent.kind is :data and each.collision is none).map(each => each.sent)
    cells = rows[id].replace("never on", "never").words().map(word => "{word}")
    expect cells[..2] == [station.name, "{network.drift_of(id)}"]
    expect is_share(cells[2], ticks_between(intact, 15 * cycle, 16 * cycle), cycle)
    off_at = min(station.leaves else Int.max_value(), 16 * cycle)
    if station.wakes < off_at {
      expect is_share(
        cells[3],
        ticks_between(intact, station.wakes, off_at),
        off_at - station.wakes,
      )
    } else {
      expect cells[3] == "never" and own.is_empty()
    }

    expect cells[4..] == [
      "{own.count(each => each.sent.kind is :beacon)}",
      "{own.sum(each => each.missed_by)}",
      "{own.count(each => each.collision is not none)}",
    ]
  }
}

test "the printed collisions are a whole run's, in order, and the timeline counts each once" (
  seed: u32,
) {
  var rng = random.new(seed)
  layout = any_busy_layout(edit rng, 16)
  setup = any_setup(edit rng, 16)
  style = Style { lists_every_collision: true, cycles_per_row: rng.between(1, 17) }
  printed = run(Network.new(layout, setup), style)
  var lines = List<Text>(), last_cycle = 0
  for outcome in outcomes_of(layout, setup).sorted_by(each => each.sent.start) {
    Collision { listener, culprit } = outcome.collision else continue
    sent = outcome.sent
    last_cycle = sent.start / cycle
    lines.push(
      "  {(F64(sent.start) / 1e6).to_fixed(6)}  r{sent.sender}'s {sent.kind.name}"
        + " was lost at r{listener} to r{culprit.sender}'s {culprit.kind.name}"
    )
  }

  title = if lines.is_empty() {
    "none"
  } else {
    "{lines.size} lost, the last in cycle {last_cycle}"
  }

  expect printed.lines().has("Collisions: {title}")
  expect section(printed, "Collisions") == lines
  lost = section(printed, "Turns").filter_map(row => row.cut_last('|').1?.trim().to_int())
  expect lost.sum() == lines.size
}

test "the short list of collisions is the start of the full one" (seed: u32) {
  var rng = random.new(seed)
  for _ in 0..20 {
    layout = any_busy_layout(edit rng, 16)
    network = Network.new(layout, any_setup(edit rng, 16))
    full = section(run(network, Style { lists_every_collision: true }), "Collisions")
    var expected = copy full.first_items(10)
    if full.size > 10 {
      expected.push("  and {full.size - 10} more, which --all-collisions lists")
    }

    expect section(run(network, Style {}), "Collisions") == expected
  }
}

test "a radio that leaves is judged only on the time that it was on" {
  network = Network.new(layouts.parse("radio a wakes=1 leaves=3"), Setup { cycles: 10 })
  var report = Report.new(network, Style {})
  report.add(Outcome { sent: sent_by(0, :data, 2_000_000, 2_500_000) })
  expect report.airtime_table(network).lines()[2].words().list()[2..4] == ["0.0%", "25.0%"]
}

test "a radio that wakes just as the run ends was never on" {
  network = Network.new(layouts.parse("radio a wakes=4"), Setup { cycles: 4 })
  expect Report.new(network, Style {}).airtime_table(network).contains("never on")
}

test "the last cycle is drawn radio by radio, and a loss counts in the cycle where it began" {
  network = sample_network()
  var report = Report.new(network, Style {})
  report.add(Outcome {
    sent: sent_by(0, :data, 2_937_500, 3_062_500),
    collision: Collision { listener: 1, culprit: sent_by(1, :beacon, 3_031_250, 3_033_250) },
  })

  report.add(Outcome { sent: sent_by(1, :beacon, 3_031_250, 3_033_250) })
  expect report.last_turns(network) == """
    Cycle 3, radio by radio
        a  |==!=                                                            |
        b  |  b                                                             |
        c  |                                                                |

    """
  expect report.rows.map(row => row.collided) == [0, 0, 1, 0]
}

test "the heading gives the run's settings, and a long run is drawn in about 50 rows" {
  setup = Setup { cycles: 1000, seed: 7, beacon_length: 300, guard: 20 }
  printed = run(Network.new(layouts.parse("radio a b\nlink a b"), setup), Style {})
  expect printed.lines()[..2] == [
    "2 radios, 1 link, 1,000 cycles, seed 7",
    "A cycle is 1000000 ticks, a beacon 300 and a guard 20.",
  ]
  expect section(printed, "Turns")[1..].size == 51
}

// What the airtime table has after its first seven columns, at the end of ten cycles.
fn added_columns(layout_text: Str, guard: Int) -> List<Text> {
  layout = layouts.parse(layout_text) catch _ { panic("it's valid") }
  printed = run(Network.new(layout, Setup { cycles: 10, guard }), Style {})
  width = "radio  drift  last cycle  while on  beacons  missed  collided".size
  section(printed, "Share of airtime").map(row => row[width..].words().list().join(" "))
}

test added_columns {
  "radio a b\nlink a b", 0                             => ["", "", ""]
  "radio a b weight=1\nlink a b", 0                    => ["weight due", "1 49.8%", "1 49.8%"]
  "radio a b weight=1\nlink a b loss=100", 1000        => ["weight due", "1 49.6%", "1 49.6%"]
  "radio a b weight=1\nlink a b", 1_000_000            => ["weight due", "1 0.0%", "1 0.0%"]
  "radio a\nchange a weight=5 at=10", 0                => ["weight due", "1 0.0%"]
  "radio a leaves=1\nchange a weight=5 at=9.999999", 0 => ["weight due", "5 0.0%"]
}

test "the printed weights and dues are those that a search of the layout finds" (seed: u32) {
  var rng = random.new(seed)
  var layout = any_busy_layout(edit rng, 8)
  add_any_weights(edit layout, edit rng, 8)
  network = Network.new(layout, any_setup(edit rng, 8))
  var weights = List<Int>(), on = List<Int>()
  for id, station in layout.stations {
    var weight = station.weight else 1, since = 0
    for change in station.changes {
      if since <= change.at < 8 * cycle {
        weight = change.weight
        since = change.at
      }
    }

    weights.push(weight)
    if station.wakes < 8 * cycle <= (station.leaves else Int.max_value()) { on.push(id) }
  }

  for id, row in section(run(network, Style {}), "Share of airtime")[1..] {
    neighbors = on.filter(other => layout.links.has(layouts.pair(id, other)))
    near = on.filter(other => {
      other == id
        or neighbors.any(via => via == other or layout.links.has(layouts.pair(via, other)))
    })

    cells = row.words().list()
    expect cells[cells.size - 2] == "{weights[id]}"
    due = cells[cells.size - 1]
    if on.has(id) and weights[id] > 0 and not neighbors.is_empty() {
      left = cycle - near.size * (network.setup.beacon_length + 2 * network.config.guard)
      expect is_share(due, left * weights[id], cycle * near.sum(other => weights[other]))
    } else {
      expect due == "0.0%"
    }
  }
}
