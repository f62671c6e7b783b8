// The simulator's side of each radio's clock. True time starts at 0, and no radio ever sees it.
import ./slots { cycle }

// In parts per million. Patience counts on clocks that are within 1% of true time.
pub type Drift = Int where -10_000 <= it <= 10_000, "must be from -10000 to 10000"

pub data DriftingClock { first_reading: Size, drift: Drift }

// Whole cycles are multiplied apart from the rest here and below, so a long run can't overflow.
pub fn DriftingClock.reading(self, time: Int) -> Int {
  require time >= 0
  claim result == @first_reading + time * (cycle + @drift) / cycle

  rate = cycle + @drift
  @first_reading + time / cycle * rate + time % cycle * rate / cycle
}

// The first true time at which the clock shows `reading` or more. A fast clock skips some readings.
pub fn DriftingClock.time_of(self, reading: Int) -> Int {
  require reading >= @first_reading
  claim result == ((reading - @first_reading) * cycle).ceil_div(cycle + @drift)

  rate = cycle + @drift
  elapsed = reading - @first_reading
  elapsed / rate * cycle + (elapsed % rate * cycle).ceil_div(rate)
}

expect DriftingClock { first_reading: 7, drift: 50 }.reading(2 * cycle) == 2_000_107
expect DriftingClock { first_reading: 7, drift: -50 }.time_of(1_999_907) == 2 * cycle

// An alarm goes off at the first tick that the clock allows.
pub proof fn alarms_are_on_time(clock: DriftingClock, alarm: Int) {
  require clock.first_reading < alarm < 1 << 62  // The longest run ends before 2^50.
  claim clock.reading(clock.time_of(alarm) - 1) < alarm <= clock.reading(clock.time_of(alarm))
}

test "an alarm goes off at the first tick that the clock allows" (
  clock: DriftingClock,
  elapsed: u32,
  is_much_later: Bool,
) {
  alarm = clock.first_reading + 1 + elapsed + if is_much_later { 1 << 55 } else { 0 }
  time = clock.time_of(alarm)
  expect clock.reading(time - 1) < alarm <= clock.reading(time)
}
