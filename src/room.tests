// The default beacon, with the guard and the worst drift that a case gives.
fn config_with(guard: Length, worst_drift: MaxDrift) -> Config {
  Config { beacon_length: 2000, guard, patience: 8, worst_drift }
}

test "the leeway is smaller in a group, and grows with drift beyond 20 ppm" {
  (guard, drift, in_group, elsewhere, near_steady) = each(
    (404, 20, 500, 2500, 500),
    (404, 21, 512, 2500, 540),
    (3000, 20, 1500, 2500, 1500),
    (9000, 20, 2500, 2500, 2500),
    (20_004, 1000, 12_260, 12_260, 39_700),
  )
  config = config_with(guard, drift)
  expect leeway(config, is_group: true, is_any_steady: false) == in_group
  expect leeway(config, is_group: false, is_any_steady: false) == elsewhere
  expect leeway(config, is_group: true, is_any_steady: true) == near_steady
}

test "the least gap is smallest for a group's only steady radio, and largest between two" {
  (guard, drift, only_one, elsewhere, beside_steady) = each(
    (404, 20, 100, 750, 750),
    (404, 21, 108, 758, 774),
    (9000, 20, 500, 3750, 3750),
    (20_004, 1000, 8340, 11_590, 27_270),
  )
  config = config_with(guard, drift)
  overhead = 2000 + 2 * guard
  expect least_gap(config, is_group: true, has_steady_rival: false) == overhead + only_one
  expect least_gap(config, is_group: false, has_steady_rival: false) == overhead + elsewhere
  expect least_gap(config, is_group: each(true, false), has_steady_rival: true)
    == overhead + beside_steady
}
