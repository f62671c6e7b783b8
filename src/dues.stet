// The airtime that each radio is due, worked out from the layout alone. It's a yardstick for the
// report, and no radio ever sees it.
import ./layouts { Layout }
import ./slots { cycle }
import ./turns { RadioId }

// A fraction of the cycle.
pub data Due { part: Int, whole: Int }

// `overhead` is the time that each radio needs for its beacon and guards.
pub fn dues_at(layout: Layout, overhead: Int, time: Int) -> List<Due> {
  weights = layout.stations.map(station => Int(station.weight_at(time)))
  var neighbors = List.filled(weights.size, List<RadioId>())
  for (a, b), _ in layout.links {
    if layout.stations[a].is_on_at(time) and layout.stations[b].is_on_at(time) {
      neighbors[a].push(b)
      neighbors[b].push(a)
    }
  }

  List.filled_by(weights.size, id => {
    if weights[id] == 0 or neighbors[id].is_empty() { return Due { part: 0, whole: 1 } }

    // This takes in the radio itself, as a neighbor's neighbor.
    var sharers = Set.of(neighbors[id])
    for neighbor in neighbors[id] { sharers.extend(neighbors[neighbor]) }
    left = max(cycle - sharers.size * overhead, 0)
    Due { part: left * weights[id], whole: cycle * sharers.keys().sum(each => weights[each]) }
  })
}
