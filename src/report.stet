// Adds up a run's outcomes, and writes them out for a person to read.
import unicode
import ./air { Transmission }
import ./network { Collision, Network, Outcome }
import ./slots { cycle }
import ./turns { RadioId }

// Unless the user asks for them all.
const listed_collisions = 10

pub data Style { lists_every_collision: Bool = false }

// One radio's totals. Data only counts as airtime if its whole burst reached every neighbor intact.
data Tally {
  data_ticks: Int = 0,
  last_cycle_data_ticks: Int = 0,
  beacons: Int = 0,
  collided: Int = 0,
  missed: Int = 0,
}

type Report {
  style: Style,
  last_cycle: Int,
  tallies: List<Tally>,
  collisions: List<(Transmission, Collision)> = [],
  last_collision_cycle: Int = 0,
}

// Runs the network to its end.
pub fn run(take network: Network, style: Style) -> Text {
  var report = Report.new(network, style)
  while network.next_outcome() is some(outcome) { report.add(outcome) }
  [heading(network), report.collision_list(network), report.airtime_table(network)].join("\n")
}

fn Report.new(network: Network, style: Style) -> Report {
  tallies = network.layout.stations.map(_ => Tally {})
  Report { style, last_cycle: network.setup.cycles - 1, tallies }
}

fn Report.add(edit self, outcome: Outcome) {
  sent = outcome.sent
  edit tally = @tallies[sent.sender]
  if sent.kind is :beacon { tally.beacons += 1 }
  tally.missed += outcome.missed_by
  if outcome.collision is some(collision) {
    tally.collided += 1
    @last_collision_cycle = max(@last_collision_cycle, sent.start / cycle)
    if @style.lists_every_collision or @collisions.size < listed_collisions {
      @collisions.push((sent, collision))
    }
  } else if sent.kind is :data {
    tally.data_ticks += sent.end - sent.start
    tally.last_cycle_data_ticks += max(sent.end - max(sent.start, @last_cycle * cycle), 0)
  }
}

fn heading(network: Network) -> Text {
  radios = network.layout.stations.size.with_noun("radio", "radios")
  links = network.layout.links.size.with_noun("link", "links")
  cycles = network.setup.cycles.with_noun("cycle", "cycles")
  "{radios}, {links}, {cycles}, seed {network.setup.seed}\n"
    + "A cycle is {cycle} ticks, a beacon {network.config.beacon_length}"
    + " and a guard {network.config.guard}.\n"
}

fn name_of(network: Network, id: RadioId) -> Text { network.layout.stations[id].name }

fn Report.collision_list(self, network: Network) -> Text {
  total = @tallies.sum(tally => tally.collided)
  if total == 0 { return "Collisions: none\n" }
  var text = "Collisions: {total} lost, the last in cycle {@last_collision_cycle}\n"
  for (sent, Collision { listener, culprit }) in @collisions.sorted_by(each => each.0.start) {
    time = "{sent.start / cycle}.{(sent.start % cycle).zero_pad(6)}"
    text.add("  {time}  {describe(network, sent)} was lost at {name_of(network, listener)}")
    text.add(" to {describe(network, culprit)}\n")
  }

  unlisted = total - @collisions.size
  if unlisted > 0 {
    text.add("  and {unlisted} more, which --all-collisions lists\n")
  }

  text
}

fn describe(network: Network, sent: Transmission) -> Text {
  "{name_of(network, sent.sender)}'s {sent.kind.name}"
}

fn Report.airtime_table(self, network: Network) -> Text {
  var rows = List<List<Text>>()
  rows.push(["radio", "drift", "last cycle", "while on", "beacons", "missed", "collided"])
  for id, tally in @tallies {
    time_on = network.stop_time(id) - network.layout.stations[id].wakes
    rows.push([
      name_of(network, id),
      "{network.drift_of(id)}",
      percent(tally.last_cycle_data_ticks, cycle),
      if time_on > 0 { percent(tally.data_ticks, time_on) } else { "never on" },
      "{tally.beacons}",
      "{tally.missed}",
      "{tally.collided}",
    ])
  }

  "Share of airtime, as data that didn't collide\n"
    + unicode.format_table(rows, [:left, :right, :right, :right, :right, :right, :right])
}

fn percent(part: Int, whole: Int) -> Text { "{(100.0 * F64(part) / F64(whole)).to_fixed(1)}%" }
