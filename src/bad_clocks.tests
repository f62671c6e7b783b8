// Turns and steadiness where clocks are worse than the default.
import ./layouts { Layout }
import ./network { Setup }
import ./samples { collisions_since, data_in, outcomes_of, silent_radios }

test "light sensors beside two heavy radios keep their turns at 1,000 ppm" {
  layout = layouts.parse("""
    radio g cam weight=100
    radio s1 s2 s3 s4 s5 s6 s7 s8
    link g cam s1 s2 s3 s4 s5 s6 s7 s8
    """)
  outcomes = outcomes_of(layout, Setup { cycles: 3000, max_drift: 1000 })
  expect silent_radios(layout, outcomes, 100, 3000) == []
  expect collisions_since(outcomes, 100) == 0
  expect data_in(outcomes, 1, 2999) > 5 * data_in(outcomes, 2, 2999)
}

test "so do 28 in a star with a camera at 500 ppm, and their beacons stay apart" {
  set_time_limit(120s)
  sensors = List.filled_by(28, id => "radio s{id}\nlink g s{id}\n").join("")
  layout = layouts.parse("radio g\n{sensors}radio cam weight=100\nlink g cam")
  outcomes = outcomes_of(layout, Setup { cycles: 1500, seed: 8, max_drift: 500 })
  expect collisions_since(outcomes, 100) == 0
  expect silent_radios(layout, outcomes, 100, 1500) == []
  expect data_in(outcomes, 29, 1499) > 5 * data_in(outcomes, 1, 1499)
}
