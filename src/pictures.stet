// Draws cycles as strips of text, with the start of the cycle at the left.
import ./layouts { Station }
import ./network { Outcome }
import ./slots { cycle }

// With its labels, a strip fits in 80 columns.
const columns = 64
const column_ticks = cycle / columns

pub const legend = "a letter is a beacon, * several beacons, = data and ! a collision"

const alphabet = "abcdefghijklmnopqrstuvwxyzABCDEFGHIJKLMNOPQRSTUVWXYZ"

// The letter for each radio's beacon. It's the radio's initial, if that tells them all apart.
pub fn marks_for(stations: [Station]) -> List<u8> {
  initials = stations.map(station => station.name[0])
  if Set.of(initials).size == initials.size { return initials }
  List.filled_by(stations.size, id => alphabet[id % alphabet.size])
}

type Cell = silence | data | beacon(mark: u8) | beacons | collision

pub type Strip { pub readonly number: Int, cells: [Cell; columns] }

// An empty strip for the cycle with this number.
pub fn Strip.new(number: Int) -> Strip { Strip { number, cells: [Cell.silence; columns] } }

// Draws whatever part of a transmission falls in the strip's cycle.
pub fn Strip.draw(edit self, outcome: Outcome, mark: u8) {
  start = outcome.sent.start - @number * cycle
  end = outcome.sent.end - @number * cycle
  if outcome.sent.kind is :data {
    for column in 0..columns {
      middle = column * column_ticks + column_ticks / 2
      if start <= middle < end and @cells[column] is :silence { @cells[column] = :data }
    }
  } else if 0 <= start < cycle {
    edit cell = @cells[start / column_ticks]
    cell = match cell {
      :silence | :data => :beacon(mark)
      :beacon(_) | :beacons => :beacons
      :collision => :collision
    }
  }

  if outcome.collision is some(collision) {
    first_overlap = max(outcome.sent.start, collision.culprit.start) - @number * cycle
    if 0 <= first_overlap < cycle { @cells[first_overlap / column_ticks] = :collision }
  }
}

pub fn Strip.text(self) -> Text {
  var text = "|"
  for cell in @cells {
    text.push_char(match cell {
      :silence => ' '
      :data => '='
      :beacon(mark) => Char(mark)
      :beacons => '*'
      :collision => '!'
    })
  }

  text + "|"
}
