// Runs a layout's radios against each other in true time, with drift, losses and collisions.
import random
import ./air { Air, Kind, Transmission }
import ./beacons { Beacon }
import ./clocks { DriftingClock }
import ./layouts { Change, Layout, Percent, Time, max_cycles, pair }
import ./radio { Radio }
import ./settings { BeaconLength, Config, MaxDrift, Patience }
import ./slots { Length, cycle }
import ./turns { RadioId }

pub type Cycles = Int where 1 <= it <= max_cycles, "must be from 1 to 1000000000"

// The command takes its defaults from here, apart from the drift. That's 0 so that a run has exact
// times unless it asks for drift, which many tests rely on.
pub data Setup {
  cycles: Cycles,
  seed: Int = 1,
  loss: Percent = 0.0,      // for links that don't give their own
  max_drift: MaxDrift = 0,  // for radios that don't give their own
  beacon_length: BeaconLength = 2000,
  guard: Length? = none,
  patience: Patience = 8,
}

// The first of the sender's neighbors at which a transmission was spoiled, and what spoiled it.
pub data Collision { listener: RadioId, culprit: Transmission }

// What became of one transmission.
pub data Outcome {
  sent: Transmission,
  collision: Collision? = none,
  missed_by: Size = 0,  // the neighbors that lost a beacon although nothing collided with it
}

type Node {
  radio: Radio,
  clock: DriftingClock,
  wakes: Time,
  leaves: Time?,
  pending_changes: List<Change>,  // the latest first
  sending: Sending? = none,
  last_beacon: Transmission? = none,
}

data Sending { transmission: Transmission, beacon: Beacon? }

// At any tick, transmissions finish before radios act, so one can start just as another ends.
type Stage = finish | act
data Event { time: Int, stage: Stage, radio: RadioId }

fn is_earlier(a: Event, b: Event) -> Bool {
  (a.time, Int(a.stage), a.radio) < (b.time, Int(b.stage), b.radio)
}

pub type Network {
  pub readonly layout: Layout,
  pub readonly setup: Setup,
  pub readonly config: Config,
  nodes: List<Node>,
  air: Air,
  events: Heap<Event>,  // There's one for each radio that hasn't left.
  pending_misses: Map<(RadioId, RadioId), List<Time>>,  // by listener and sender, the latest first
  rng: random.Rng,
}

// News of a rival can be `patience` cycles old at a neighbor, as old again here, and then in use
// for a cycle. Two slots can close at twice the worst drift for that long, and each has a guard.
fn guard_for(worst_drift: MaxDrift, patience: Patience) -> Length {
  rounding = 4  // Each clock that the news passes through can round it by a tick.
  min(worst_drift * (2 * patience + 4) + rounding, cycle)
}

pub fn Network.new(take layout: Layout, setup: Setup) -> Network {
  var rng = random.new(setup.seed), clocks = List<DriftingClock>(), worst_drift: MaxDrift = 0
  for station in layout.stations {
    drift = station.drift else rng.between(-setup.max_drift, setup.max_drift)
    clocks.push(DriftingClock { first_reading: rng.below(cycle), drift })
    worst_drift = max(worst_drift, drift.abs())
  }

  config = Config {
    beacon_length: setup.beacon_length,
    guard: setup.guard else guard_for(worst_drift, setup.patience),
    patience: setup.patience,
    worst_drift,
  }

  var nodes = List<Node>(), events = Heap<Event>()
  for id, station in layout.stations {
    own_rng = random.stream(setup.seed, id + 1)
    now = clocks[id].reading(station.wakes)
    var radio = if station.is_eager {
      Radio.eager(id, config, own_rng, now)
    } else {
      Radio.new(id, config, own_rng, now)
    }

    if station.weight is some(weight) { radio.set_weight(weight) }
    if station.is_steady { radio.make_steady() }
    nodes.push(Node {
      radio,
      clock: clocks[id],
      wakes: station.wakes,
      leaves: station.leaves,
      pending_changes: station.changes_in_order().reversed(),
    })

    events.push(Event { time: station.wakes, stage: :act, radio: id }, is_earlier)
  }

  var pending_misses = Map<(RadioId, RadioId), List<Time>>()
  for miss in layout.misses.sorted_by(each => -each.at) {
    pending_misses.get_or_insert((miss.listener, miss.sender), []).push(miss.at)
  }

  air = Air.new(layout.neighbors())
  Network { layout, setup, config, nodes, air, events, pending_misses, rng }
}

pub fn Network.drift_of(self, id: RadioId) -> Int { @nodes[id].clock.drift }

// When the radio leaves or the run ends, whichever is first.
pub fn Network.stop_time(self, id: RadioId) -> Int {
  end = @setup.cycles * cycle
  min(@nodes[id].leaves else end, end)
}

// Runs until the next transmission ends, and returns none when the run is over.
pub fn Network.next_outcome(edit self) -> Outcome? {
  loop {
    event = try @events.pop(is_earlier)
    match event.stage {
      :act => @act(event.radio, event.time)
      :finish => return @finish(event.radio)
    }
  }
}

// Data is cut off when its radio stops, but a beacon that has begun is finished.
fn Network.act(edit self, id: RadioId, now: Int) {
  stop_time = @stop_time(id)
  if now >= stop_time { return }
  @nodes[id].apply_changes(now)
  clock = @nodes[id].clock
  match take @nodes[id].radio.act(clock.reading(now)) {
    :listen(until) => {
      @events.push(Event { time: clock.time_of(until), stage: :act, radio: id }, is_earlier)
    }
    :send_data(until) => @begin(id, now, min(clock.time_of(until), stop_time), none)
    :send_beacon(until, beacon) => @begin(id, now, clock.time_of(until), beacon)
  }
}

fn Network.begin(edit self, sender: RadioId, start: Int, end: Int, take beacon: Beacon?) {
  kind: Kind = if beacon is none { :data } else { :beacon }
  transmission = Transmission { sender, kind, start, end }
  @air.begin(transmission)
  if kind is :beacon { @nodes[sender].last_beacon = transmission }
  @nodes[sender].sending = Sending { transmission, beacon }
  @events.push(Event { time: end, stage: :finish, radio: sender }, is_earlier)
}

fn Network.finish(edit self, sender: RadioId) -> Outcome {
  sending = @nodes[sender].sending.take() else panic("a radio finished without sending")
  sent = sending.transmission
  var outcome = Outcome { sent }
  for reception in @air.finish(sender) {
    listener = reception.listener
    if not @nodes[listener].is_on_throughout(sent) { continue }
    clock = @nodes[listener].clock
    if reception.spoiled_by is some(culprit) {
      if outcome.collision is none { outcome.collision = Collision { listener, culprit } }
      if @nodes[listener].can_sense(sent) {
        @nodes[listener].radio.hear_noise(clock.reading(sent.start), clock.reading(sent.end))
      }
    } else if sending.beacon is some(beacon) {
      if @is_missed(listener, sent) {
        outcome.missed_by += 1
      } else {
        @nodes[listener].radio.hear(beacon, clock.reading(sent.start))
      }
    }
  }

  @events.push(Event { time: sent.end, stage: :act, radio: sender }, is_earlier)
  outcome
}

fn Node.apply_changes(edit self, now: Int) {
  while @pending_changes.last() is some(change) and change.at <= now {
    @radio.set_weight(change.weight)
    _ = @pending_changes.pop()
  }
}

fn Node.is_on_throughout(self, sent: Transmission) -> Bool {
  @wakes <= sent.start and sent.end <= (@leaves else sent.end)
}

// A radio samples the channel between its data frames, but is deaf during its own beacon.
fn Node.can_sense(self, sent: Transmission) -> Bool {
  // What begins and ends within that beacon is never sensed, and what outlasts it always is.
  claim if @last_beacon is some(own) and own.start <= sent.start and sent.end <= own.end {
    not result
  }

  claim if @last_beacon is none or @last_beacon is some(own) and own.end < sent.end { result }

  own = @last_beacon else return true
  own.end < sent.end or (sent.kind is :data and sent.start < own.start)
}

fn Network.is_missed(edit self, listener: RadioId, sent: Transmission) -> Bool {
  link = @layout.links.get(pair(listener, sent.sender)) else panic("neighbors have a link")
  if @rng.chance((link.loss else @setup.loss) / 100.0) { return true }
  edit times = @pending_misses.get((listener, sent.sender)) else return false
  is_due = times.last() is some(at) and at <= sent.start
  if is_due { _ = times.pop() }
  is_due
}
