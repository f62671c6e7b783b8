// A layout file, which says what radios there are and who can hear whom. README.md gives its
// format.
import ./clocks { Drift }
import ./slots { cycle }
import ./turns { RadioId, Weight, default_weight }

// About 31 years of one-second cycles, which keeps every time in ticks far from overflow.
pub const max_cycles = 1_000_000_000

// A true time, in ticks.
pub type Time = Int where 0 <= it <= max_cycles * cycle

pub type Percent = F64 where 0.0 <= it <= 100.0, "must be from 0 to 100"

pub data Change { weight: Weight, at: Time }

// A radio's id is its position in the layout.
pub data Station {
  name: Text,
  drift: Drift? = none,
  wakes: Time = 0,
  leaves: Time? = none,
  is_eager: Bool = false,
  is_steady: Bool = false,
  weight: Weight? = none,
  changes: List<Change> = [],  // in the order of their lines
}

// The two radios hear each other. The first has the lower id.
pub type Pair = (RadioId, RadioId)

pub data Link { loss: Percent? = none }

// The listener misses one beacon, the first that it would have heard from the sender from `at` on.
pub data Miss { listener: RadioId, sender: RadioId, at: Time }

pub data Layout {
  stations: List<Station> = [],
  links: Map<Pair, Link> = Map(),
  misses: List<Miss> = [],
}

pub data LayoutError { line_number: Int, message: Text }

data Problem { message: Text }

// A line's names, and its options of the form key=value.
data Arguments { names: List<Text> = [], options: List<(Text, Text)> = [] }

type Parser { layout: Layout = Layout {}, ids: Map<Text, RadioId> = Map() }

pub fn parse(text: Str) -> Layout {
  var parser = Parser {}
  for index, line in text.lines() {
    parser.read_line(line) catch problem {
      fail LayoutError { line_number: index + 1, message: problem.message }
    }
  }

  parser.layout
}

pub fn pair(a: RadioId, b: RadioId) -> Pair { (min(a, b), max(a, b)) }

pub fn Station.is_on_at(self, time: Int) -> Bool { @wakes <= time < (@leaves else Int.max_value()) }

// The sort is stable, so of two changes at the same time, the later line comes last.
pub fn Station.changes_in_order(self) -> List<Change> { @changes.sorted_by(change => change.at) }

pub fn Station.weight_at(self, time: Int) -> Weight {
  latest = @changes_in_order().last_where(change => change.at <= time)?.weight
  latest else @weight else default_weight
}

pub fn Layout.gives_weights(self) -> Bool {
  @stations.any(station => station.weight is not none or not station.changes.is_empty())
}

// Each radio's neighbors, in the order of their links. A link counts only if `is_present` is true
// of both its radios.
pub fn Layout.neighbors_among(self, is_present: fn(Station) -> Bool) -> List<List<RadioId>> {
  var neighbors = List.filled(@stations.size, List<RadioId>())
  for (a, b), _ in @links {
    if is_present(@stations[a]) and is_present(@stations[b]) {
      neighbors[a].push(b)
      neighbors[b].push(a)
    }
  }

  neighbors
}

pub fn Layout.neighbors(self) -> List<List<RadioId>> { @neighbors_among(_ => true) }

// The radio itself, its neighbors and theirs.
pub fn within_two_hops(neighbors: [List<RadioId>], id: RadioId) -> Set<RadioId> {
  var reached = Set.of(neighbors[id])
  reached.add(id)
  for neighbor in neighbors[id] { reached.extend(neighbors[neighbor]) }
  reached
}

fn Parser.read_line(edit self, line: Str) {
  words = line.cut('#').0.words().list()
  keyword = words.first() else return
  var arguments = Arguments {}
  for word in words[1..] {
    (key, value) = word.cut('=')
    if value is some(given) {
      if arguments.options.any(((earlier, _)) => earlier == key) {
        fail Problem { message: "{key} is given twice" }
      }

      arguments.options.push((key, given))
    } else {
      arguments.names.push(word)
    }
  }

  match keyword {
    "radio" => @add_radios(arguments)
    "link" => @add_links(arguments, is_chain: false)
    "chain" => @add_links(arguments, is_chain: true)
    "miss" => @add_miss(arguments)
    "change" => @add_changes(arguments)
    else => fail Problem {
      message: "expected radio, link, chain, miss or change, but found {keyword}",
    }
  }
}

fn Parser.add_radios(edit self, arguments: Arguments) {
  if arguments.names.is_empty() { fail Problem { message: "expected a name" } }
  var station = Station { name: "" }
  for (key, value) in arguments.options {
    match key {
      "drift" => station.drift = parse_drift(value)
      "wakes" => station.wakes = parse_time(key, value)
      "leaves" => station.leaves = parse_time(key, value)
      "start" if value is "eager" | "listening" => station.is_eager = value == "eager"
      "start" => fail Problem { message: "start must be eager or listening" }
      "place" if value is "steady" | "free" => station.is_steady = value == "steady"
      "place" => fail Problem { message: "place must be steady or free" }
      "weight" => station.weight = parse_weight(value)
      else => fail unknown_option(key, "drift, wakes, leaves, start, place or weight")
    }
  }

  if station.leaves is some(leaves) and leaves <= station.wakes {
    fail Problem { message: "a radio must wake before it leaves" }
  }

  for name in arguments.names {
    if not name.bytes.all(byte => byte.is_letter() or byte.is_digit() or byte is '_' | '-') {
      fail Problem { message: "a name may have only ASCII letters, digits, _ and -" }
    }

    if @ids.has(name) {
      fail Problem { message: "there's already a radio named {name}" }
    }

    @ids[name] = @layout.stations.size
    @layout.stations.push(Station { ..station, name })
  }
}

// A chain links each radio to the next, and otherwise each is linked to all the others.
fn Parser.add_links(edit self, arguments: Arguments, is_chain: Bool) {
  if arguments.names.size < 2 { fail Problem { message: "expected at least two radios" } }
  var loss: Percent? = none
  for (key, value) in arguments.options {
    if key != "loss" { fail unknown_option(key, "loss") }
    loss = parse_loss(value)
  }

  ids = arguments.names.map(name => @id_of(name))
  for index in 1..ids.size {
    first_partner = if is_chain { index - 1 } else { 0 }
    for partner in ids[first_partner..index] {
      if partner == ids[index] {
        fail Problem { message: "a radio can't be linked to itself" }
      }

      edit link = @layout.links.get_or_insert(pair(partner, ids[index]), Link {})
      if loss is not none { link.loss = loss }
    }
  }
}

fn Parser.add_miss(edit self, arguments: Arguments) {
  usage = Problem { message: "expected miss LISTENER SENDER at=CYCLE" }
  [listener_name, sender_name] = arguments.names else fail usage
  [("at", at)] = arguments.options else fail usage
  listener = @id_of(listener_name)
  sender = @id_of(sender_name)
  if not @layout.links.has(pair(listener, sender)) {
    fail Problem { message: "no earlier line links {listener_name} and {sender_name}" }
  }

  @layout.misses.push(Miss { listener, sender, at: parse_time("at", at) })
}

fn Parser.add_changes(edit self, arguments: Arguments) {
  usage = Problem { message: "expected change NAME... weight=N at=CYCLE" }
  if arguments.names.is_empty() { fail usage }
  [("at", at), ("weight", weight)] = arguments.options.sorted() else fail usage
  change = Change { weight: parse_weight(weight), at: parse_time("at", at) }
  for name in arguments.names { @layout.stations[@id_of(name)].changes.push(change) }
}

fn Parser.id_of(self, name: Str) -> RadioId {
  @ids.get(name) else fail Problem { message: "no earlier line has a radio named {name}" }
}

fn unknown_option(key: Str, known: Str) -> Problem {
  Problem { message: "expected {known}, but found {key}=" }
}

fn parse_drift(text: Str) -> Drift {
  if text.to_int() is some(number) and Drift.of(number) is some(drift) { return drift }
  fail Problem { message: "drift must be a whole number from -10000 to 10000" }
}

fn parse_weight(text: Str) -> Weight {
  if text.to_int() is some(number) and Weight.of(number) is some(weight) { return weight }
  fail Problem { message: "weight must be a whole number from 0 to 100" }
}

fn parse_loss(text: Str) -> Percent {
  if text.to_float() is some(number) and Percent.of(number) is some(loss) { return loss }
  fail Problem { message: "loss must be a number from 0 to 100" }
}

// Reads a number of cycles, to the nearest tick.
fn parse_time(key: Str, text: Str) -> Time {
  if text.to_float() is some(cycles)
      and (cycles * F64(cycle)).round().to_int(0, max_cycles * cycle) is some(time) {
    return time
  }

  fail Problem { message: "{key} must be a number of cycles from 0 to {max_cycles}" }
}
