// A slow, plain simulator, written from the rules in NOTES.md. It has no queue and no channel: it
// keeps every transmission, and searches them all. Keep it apart from network.stet and air.stet,
// which it checks. It can't lose beacons by chance, so a link must lose all of them or none.
import ./air { Kind, Transmission }
import ./beacons { Beacon }
import ./clocks { DriftingClock }
import ./layouts { Layout, Miss }
import ./network { Collision, Outcome }
import ./radio { Radio }
import ./slots { cycle }
import ./turns { RadioId, Weight }

type PlainNetwork {
  layout: Layout,
  clocks: List<DriftingClock>,
  radios: List<Radio>,
  misses_left: List<Miss>,
  begun: List<Transmission> = [],
  latest_beacons: Map<RadioId, Beacon> = Map(),
}

// The radios are as they are when they wake.
pub fn run(layout: Layout, cycles: Int, clocks: [DriftingClock], radios: [Radio]) -> List<Outcome> {
  var plain = PlainNetwork {
    layout,
    clocks: copy clocks,
    radios: copy radios,
    misses_left: layout.misses,
  }

  var due = layout.stations.map(station => Int(station.wakes)), outcomes = List<Outcome>()
  var now = -1
  while due.filter(time => time > now).min() is some(next) {
    now = next
    for sent in plain.begun.filter(each => each.end == now).sorted_by(each => each.sender) {
      outcomes.push(plain.deliver(sent))
    }

    for id, station in layout.stations {
      stop = min(station.leaves else Int.max_value(), cycles * cycle)
      if due[id] == now and now < stop { due[id] = plain.act(id, now, stop) }
    }
  }

  outcomes
}

// Returns the time at which the radio's action ends.
fn PlainNetwork.act(edit self, sender: RadioId, start: Int, stop: Int) -> Int {
  clock = @clocks[sender]
  @radios[sender].set_weight(@weight_of(sender, start))
  (kind, end): (Kind, Int) = match @radios[sender].act(clock.reading(start)) {
    :listen(until) => return clock.time_of(until)
    :send_data(until) => (:data, min(clock.time_of(until), stop))
    :send_beacon(until, beacon) => {
      @latest_beacons[sender] = beacon
      (:beacon, clock.time_of(until))
    }
  }

  @begun.push(Transmission { sender, kind, start, end })
  end
}

fn PlainNetwork.weight_of(self, id: RadioId, now: Int) -> Weight {
  station = @layout.stations[id]
  latest = station.changes.map(change => change.at).filter(at => at <= now).max()
  station.changes.last_where(change => change.at == latest)?.weight else station.weight else 1
}

fn PlainNetwork.deliver(edit self, sent: Transmission) -> Outcome {
  var outcome = Outcome { sent }
  at_once =
    @begun.filter(other => other != sent and other.start < sent.end and sent.start < other.end)
  for (a, b) in @layout.links.keys().filter(((a, b)) => sent.sender == a or sent.sender == b) {
    listener = if sent.sender == a { b } else { a }
    station = @layout.stations[listener]
    if sent.start < station.wakes or station.leaves is some(left) and left < sent.end { continue }
    began_at = @clocks[listener].reading(sent.start)
    in_range = at_once.filter(other => @is_in_range(listener, other.sender))
    if in_range.first() is some(culprit) {
      outcome.collision = outcome.collision else Collision { listener, culprit }
      if not in_range.any(own => own.sender == listener and hides(own, sent)) {
        @radios[listener].hear_noise(began_at, @clocks[listener].reading(sent.end))
      }
    } else if sent.kind is :beacon {
      if @layout.links[(a, b)].loss == 100.0 or @use_miss(listener, sent) {
        outcome.missed_by += 1
      } else {
        @radios[listener].hear(@latest_beacons[sent.sender], began_at)
      }
    }
  }

  outcome
}

fn PlainNetwork.is_in_range(self, a: RadioId, b: RadioId) -> Bool {
  a == b or @layout.links.has((a, b)) or @layout.links.has((b, a))
}

// Whether a radio's own transmission keeps it from noticing another that overlaps it.
fn hides(own: Transmission, other: Transmission) -> Bool {
  match (own.kind, other.kind) {
    (:data, _) => false
    (:beacon, :beacon) => other.end <= own.end
    (:beacon, :data) => own.start <= other.start and other.end <= own.end
  }
}

fn PlainNetwork.use_miss(edit self, listener: RadioId, sent: Transmission) -> Bool {
  index = @misses_left.find_where(miss => {
    miss.listener == listener and miss.sender == sent.sender and miss.at <= sent.start
  }) else return false

  _ = @misses_left.remove(index)
  true
}
