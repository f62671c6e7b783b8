// The airtime that each radio is due, worked out from the layout alone. It's a yardstick for the
// report, and no radio ever sees it.
import ./layouts { Layout, within_two_hops }
import ./slots { cycle }

// A fraction of the cycle.
pub data Due { part: Int, whole: Int }

// `overhead` is the time that each radio needs for its beacon and guards.
pub fn dues_at(layout: Layout, overhead: Int, time: Int) -> List<Due> {
  weights = layout.stations.map(station => Int(station.weight_at(time)))
  neighbors = layout.neighbors_among(station => station.is_on_at(time))
  List.filled_by(weights.size, id => {
    if weights[id] == 0 or neighbors[id].is_empty() { return Due { part: 0, whole: 1 } }
    sharers = within_two_hops(neighbors, id)
    left = max(cycle - sharers.size * overhead, 0)
    Due { part: left * weights[id], whole: cycle * sharers.keys().sum(each => weights[each]) }
  })
}
