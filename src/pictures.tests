import random
import ./air { Kind, Transmission }
import ./network { Collision }

expect marks_for([Station { name: "pump" }, Station { name: "gate" }]) == "pg".bytes
expect marks_for([Station { name: "s1" }, Station { name: "s2" }]) == "ab".bytes
expect marks_for(List.filled(53, Station { name: "s" })).last_items(3) == "YZa".bytes

// The times are in columns.
fn sent(kind: Kind, start: Int, end: Int) -> Transmission {
  Transmission { sender: 0, kind, start: start * column_ticks, end: end * column_ticks }
}

test "data that crosses the end of a cycle is drawn in both" {
  var first = Strip(0), second = Strip(1)
  first.draw(Outcome { sent: sent(:data, 62, 67) }, 'a')
  second.draw(Outcome { sent: sent(:data, 62, 67) }, 'a')
  expect first.text() == "|{"==".pad_start(64)}|"
  expect second.text() == "|{"===".pad_end(64)}|"
}

test "a collision is drawn over a beacon, and a beacon over data, in any order" (seed: u8) {
  var outcomes: List<Outcome> = [
    Outcome { sent: sent(:data, 0, 8) },
    Outcome { sent: sent(:beacon, 1, 2) },
    Outcome { sent: sent(:beacon, 3, 4) },
    Outcome { sent: sent(:beacon, 3, 4) },
    Outcome { sent: sent(:beacon, 5, 6) },
    Outcome {
      sent: sent(:data, 2, 7),
      collision: Collision { listener: 1, culprit: sent(:beacon, 5, 6) },
    },
  ]
  var rng = random.new(seed), strip = Strip(0)
  rng.shuffle(edit outcomes)
  for outcome in outcomes { strip.draw(outcome, 'a') }
  expect strip.text() == "|{"=a=*=!==".pad_end(64)}|"
}
