// Adds up a run's outcomes, and writes them out for a person to read.
import unicode
import ./air { Transmission }
import ./dues { dues_at }
import ./layouts { within_two_hops }
import ./network { Collision, Cycles, Network, Outcome }
import ./pictures { Strip }
import ./slots { cycle }
import ./turns { RadioId }

// Unless the user asks for them all.
const listed_collisions = 10

// Unless the user says which cycles to draw, they're spaced to make about this many rows.
const usual_rows = 50

pub data Style {
  cycles_per_row: Cycles? = none,
  near: RadioId? = none,  // Draw only this radio and its rivals.
  lists_every_collision: Bool = false,
}

// One cycle of the radios that are drawn, and what they lost to collisions since the row before.
data Row { strip: Strip, collided: Int = 0 }

// One radio's totals. Data only counts as airtime if its whole burst reached every neighbor intact.
data Tally {
  data_ticks: Int = 0,
  last_cycle_data_ticks: Int = 0,
  beacons: Int = 0,
  collided: Int = 0,
  missed: Int = 0,
}

type Report {
  style: Style,
  last_cycle: Int,
  cycles_per_row: Cycles,
  marks: Map<RadioId, u8>,  // for the radios that are drawn
  rows: List<Row>,
  lanes: List<Strip>,  // each radio's last cycle
  tallies: List<Tally>,
  collisions: List<(Transmission, Collision)> = [],
  last_collision_cycle: Int = 0,
}

// Runs the network to its end.
pub fn run(take network: Network, style: Style) -> Text {
  var report = Report.new(network, style)
  while network.next_outcome() is some(outcome) { report.add(outcome) }
  sections = [
    heading(network),
    report.timeline(),
    report.last_turns(network),
    report.collision_list(network),
    report.airtime_table(network),
  ]
  sections.join("\n")
}

fn Report.new(network: Network, style: Style) -> Report {
  stations = network.layout.stations
  last_cycle = network.setup.cycles - 1
  cycles_per_row = style.cycles_per_row else network.setup.cycles.ceil_div(usual_rows)
  near = style.near.map(id => within_two_hops(network.layout.neighbors(), id))
  drawn = List.filled_by(stations.size, id => RadioId(id)).filter(id => near?.has(id) else true)
  marks = pictures.marks_for(drawn.map(id => stations[id]))
  Report {
    style,
    last_cycle,
    cycles_per_row,
    marks: Map.of_pairs(List.filled_by(drawn.size, at => (drawn[at], marks[at]))),
    rows: List.filled_by(last_cycle.ceil_div(cycles_per_row) + 1, row => {
      Row { strip: Strip(min(row * cycles_per_row, last_cycle)) }
    }),
    lanes: stations.map(_ => Strip(last_cycle)),
    tallies: stations.map(_ => Tally {}),
  }
}

fn Report.add(edit self, outcome: Outcome) {
  @draw(outcome)
  @count(outcome)
}

// The first row that shows this time or a later one. A last beacon may outlast the run.
fn Report.row_at(self, time: Int) -> Int {
  min(time / cycle, @last_cycle).ceil_div(@cycles_per_row)
}

fn Report.draw(edit self, outcome: Outcome) {
  sent = outcome.sent
  mark = @marks.get(sent.sender) else return
  if outcome.collision is not none { @rows[@row_at(sent.start)].collided += 1 }
  for row in @row_at(sent.start)..=@row_at(sent.end) { @rows[row].strip.draw(outcome, mark) }
  @lanes[sent.sender].draw(outcome, mark)
}

fn Report.count(edit self, outcome: Outcome) {
  sent = outcome.sent
  edit tally = @tallies[sent.sender]
  if sent.kind is :beacon { tally.beacons += 1 }
  tally.missed += outcome.missed_by
  if outcome.collision is some(collision) {
    tally.collided += 1
    @last_collision_cycle = max(@last_collision_cycle, sent.start / cycle)
    @collisions.push((sent, collision))

    // Outcomes come as they end, so this one may have begun before some that are here.
    if not @style.lists_every_collision {
      @collisions.sort_by(each => each.0.start)
      @collisions.truncate(listed_collisions)
    }
  } else if sent.kind is :data {
    tally.data_ticks += sent.end - sent.start
    tally.last_cycle_data_ticks += max(sent.end - max(sent.start, @last_cycle * cycle), 0)
  }
}

fn heading(network: Network) -> Text {
  radios = network.layout.stations.size.with_noun("radio", "radios")
  links = network.layout.links.size.with_noun("link", "links")
  cycles = network.setup.cycles.with_noun("cycle", "cycles")
  "{radios}, {links}, {cycles}, seed {network.setup.seed}\n"
    + "A cycle is {cycle} ticks, a beacon {network.config.beacon_length}"
    + " and a guard {network.config.guard}.\n"
}

fn name_of(network: Network, id: RadioId) -> Text { network.layout.stations[id].name }

fn Report.timeline(self) -> Text {
  var lines: List<List<Text>> = [["cycle", "", "lost"]]
  for row in @rows {
    lost = if row.collided > 0 { "{row.collided}" } else { "" }
    lines.push(["{row.strip.number}", row.strip.text(), lost])
  }

  "Turns: {pictures.legend}\n" + unicode.format_table(lines, [:right, :left, :right])
}

fn Report.last_turns(self, network: Network) -> Text {
  var lines = List<List<Text>>()
  for id, _ in @marks {
    lines.push([name_of(network, id).pad_start("cycle".size), @lanes[id].text()])
  }

  "Cycle {@last_cycle}, radio by radio\n" + unicode.format_table(lines, [:right])
}

fn Report.collision_list(self, network: Network) -> Text {
  total = @tallies.sum(tally => tally.collided)
  if total == 0 { return "Collisions: none\n" }
  var text = "Collisions: {total} lost, the last in cycle {@last_collision_cycle}\n"
  for (sent, Collision { listener, culprit }) in @collisions.sorted_by(each => each.0.start) {
    time = "{sent.start / cycle}.{(sent.start % cycle).zero_pad(6)}"
    text.add("  {time}  {describe(network, sent)} was lost at {name_of(network, listener)}")
    text.add(" to {describe(network, culprit)}\n")
  }

  unlisted = total - @collisions.size
  if unlisted > 0 {
    text.add("  and {unlisted} more, which --all-collisions lists\n")
  }

  text
}

fn describe(network: Network, sent: Transmission) -> Text {
  "{name_of(network, sent.sender)}'s {sent.kind.name}"
}

fn Report.airtime_table(self, network: Network) -> Text {
  var rows = List<List<Text>>()
  rows.push(["radio", "drift", "last cycle", "while on", "beacons", "missed", "collided"])
  for id, tally in @tallies {
    time_on = network.stop_time(id) - network.layout.stations[id].wakes
    rows.push([
      name_of(network, id),
      "{network.drift_of(id)}",
      percent(tally.last_cycle_data_ticks, cycle),
      if time_on > 0 { percent(tally.data_ticks, time_on) } else { "never on" },
      "{tally.beacons}",
      "{tally.missed}",
      "{tally.collided}",
    ])
  }

  if network.layout.gives_weights() {
    last_tick = network.setup.cycles * cycle - 1
    rows[0].append(["weight", "due"])
    for id, due in dues_at(network.layout, network.config.overhead(), last_tick) {
      weight = network.layout.stations[id].weight_at(last_tick)
      rows[id + 1].append(["{weight}", percent(due.part, due.whole)])
    }
  }

  var alignments = List.filled(rows[0].size, unicode.Align.right)
  alignments[0] = :left
  "Share of airtime, as data that didn't collide\n" + unicode.format_table(rows, alignments)
}

fn percent(part: Int, whole: Int) -> Text { "{(100.0 * F64(part) / F64(whole)).to_fixed(1)}%" }
