import ./air { Kind }
import ./layouts
import ./network { Setup }

fn sample_network() -> Network {
  layout = layouts.parse("radio a drift=-3\nradio b wakes=2\nradio c wakes=9\nchain a b c")
  Network.new(layout, Setup { cycles: 4 })
}

fn sent_by(sender: RadioId, kind: Kind, start: Int, end: Int) -> Transmission {
  Transmission { sender, kind, start, end }
}

const clash = Outcome {
  sent: sent_by(0, :data, 2_000_050, 2_100_000),
  collision: Collision { listener: 1, culprit: sent_by(1, :beacon, 2_050_000, 2_052_000) },
}

test "airtime is split at the end of a cycle, and leaves out beacons and data that collided" {
  network = sample_network()
  var report = Report.new(network, Style {})
  report.add(clash)
  report.add(Outcome { sent: sent_by(0, :beacon, 2_700_000, 2_702_000), missed_by: 1 })
  report.add(Outcome { sent: sent_by(0, :data, 2_900_000, 3_300_000) })
  report.add(Outcome { sent: sent_by(1, :data, 3_500_000, 4_000_000) })
  expect report.airtime_table(network) == """
    Share of airtime, as data that didn't collide
    radio  drift  last cycle  while on  beacons  missed  collided
    a         -3       30.0%     10.0%        1       1         1
    b          0       50.0%     25.0%        0       0         0
    c          0        0.0%  never on        0       0         0

    """
}

test "every collision is counted, and ten are listed unless the user asks for all" {
  network = sample_network()
  (lists_every_collision, listed, rest) =
    each((false, 10, "  and 2 more, which --all-collisions lists\n"), (true, 12, ""))
  var report = Report.new(network, Style { lists_every_collision })
  expect report.collision_list(network) == "Collisions: none\n"
  for _ in 0..12 { report.add(clash) }
  expect report.collision_list(network)
    == "Collisions: 12 lost, the last in cycle 2\n"
      + "  2.000050  a's data was lost at b to b's beacon\n".repeat(listed)
      + rest
}

test "the timeline ends with the last cycle, and counts collisions in cycles that it skips" {
  var report = Report.new(sample_network(), Style { cycles_per_row: 2 })
  report.add(Outcome { ..clash, sent: sent_by(0, :beacon, 1_000_000, 1_002_000) })
  report.add(clash)
  report.add(Outcome { sent: sent_by(1, :data, 2_875_000, 3_062_500) })
  report.add(Outcome { sent: sent_by(1, :beacon, 3_999_999, 4_001_999) })
  expect report.timeline() == """
    Turns: a letter is a beacon, * several beacons, = data and ! a collision
    cycle                                                                      lost
        0  |                                                                |
        2  |===!==                                                  ========|     2
        3  |====                                                           b|

    """
}
