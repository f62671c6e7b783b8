// Where a radio's beacon and slot belong when it knows of a weight that differs from its own. While
// it doesn't, it follows the midpoint rule in turns.stet.
import splitmix
import ./room { Leeway }
import ./settings { Config }
import ./slots { Length, Phase, Reach, Slot, covers, cycle }
import ./turns { Gaps, RadioId, Roster, Turn, Weight, time_until }

// Radios that are all within two hops of each other, and of no others. Each can work out every
// share.
data Group { data_time: Length, total_weight: Size } where total_weight > 0

// How one radio shares with the rivals that it knows of.
pub type Sharing {
  radio: RadioId,
  weight: Weight,
  beacon_length: Length,
  guard: Length,
  pub readonly roster: Roster,
  leeway: Leeway,
  group: Group?,
}

// This is none if all the weights are equal.
pub fn by_weight(
  radio: RadioId,
  weight: Weight,
  is_steady: Bool,
  config: Config,
  rivals: [Turn],
) -> Sharing? {
  claim (result is none) == every rival in rivals { rival.weight == weight }
  claim if result is some(made) {
    made.radio == radio
      and made.weight == weight
      and made.beacon_length == config.beacon_length
      and made.guard == config.guard
  }

  // In a group or out of one, each ppm beyond 20 adds to the leeway on each side of a beacon.
  spec per_ppm = if is_steady or any rival in rivals { rival.is_steady } { 40 } else { 12 }
  claim if result is some(made) { made.leeway >= 500 + per_ppm * (config.worst_drift - 20) }

  if rivals.all(rival => rival.weight == weight) { return none }
  weights = weights_of(radio, weight, rivals)
  roster = roster_of(weights.keys())
  is_group = rivals.all(rival => rival.roster == roster)
  is_any_steady = is_steady or rivals.any(rival => rival.is_steady)
  leeway = room.leeway(config, is_group, is_any_steady)
  group = if is_group { Group(config, weights.values(), leeway) } else { none }
  Sharing {
    radio,
    weight,
    beacon_length: config.beacon_length,
    guard: config.guard,
    roster,
    leeway,
    group,
  }
}

// Those of a radio and each of its rivals. Where reports of a rival differ, the heaviest counts.
fn weights_of(radio: RadioId, weight: Weight, rivals: [Turn]) -> Map<RadioId, Weight> {
  var weights = Map.of_pairs([(radio, weight)])
  for rival in rivals {
    edit known = weights.get_or_insert(rival.radio, 0)
    known = max(known, rival.weight)
  }

  weights
}

// A radio of weight 0 leaves its leeway idle, so that isn't time for data.
fn Group.new(config: Config, weights: [Weight], leeway: Leeway) -> Group {
  idle_time = 2 * leeway * weights.count(weight => weight == 0)
  Group {
    data_time: max(cycle - weights.size * config.overhead() - idle_time, 0),
    total_weight: weights.sum(weight => Int(weight)),
  }
}

pub fn Sharing.is_group(self) -> Bool { @group is not none }

fn roster_of(radios: [RadioId]) -> Roster {
  var checksum: Roster = 0
  for radio in radios { checksum +%= u16.wrap(splitmix.mix(u64(radio + 1))) }
  checksum
}

// What a radio needs on each side of its beacon, beyond its guard and leeway. In a group that's in
// ticks, and elsewhere only its ratio to another's means anything.
fn Sharing.need(self, weight: Weight) -> Size {
  group = @group else return 100 * weight
  max(group.data_time * weight / group.total_weight / 2 - @leeway, 0)
}

// The first of two parts of `time`. Each gets `least` if there's enough, and the rest goes by need.
// In a group, time that neither needs goes in halves. It then passes through light radios as fast
// as through heavy ones, on its way to a radio that's short.
fn Sharing.divide(self, time: Size, least: Size, first: Size, second: Size) -> Size {
  // No need is so great that it takes the other's least.
  claim min(least, time / 2) <= result <= time - min(least, time / 2)

  // Unless a group has time to spare, the rest is shared in proportion, to within a tick.
  claim if first + second > 0
      and time >= 2 * least
      and (@group is none or time - 2 * least <= first + second) {
    ((result - least) * (first + second) - (time - 2 * least) * first).abs() < first + second
  }

  // If there's time for both needs, both are met.
  claim if time >= 2 * least + first + second { least + first <= result <= time - least - second }

  rest = time - 2 * least
  if rest <= 0 or first == second { return time / 2 }
  by_need = if @group is none { rest } else { min(rest, first + second) }
  (time - by_need) / 2 + by_need * first / (first + second)
}

// Of the free time between the end of one beacon and the start of another, the later one's part.
fn Sharing.lead_in(self, gap: Length, earlier: Weight, later: Weight) -> Length {
  @divide(max(gap - @beacon_length, 0), @guard + @leeway, @need(later), @need(earlier))
}

// Whether the beacon is at least `gap` from every rival's, on both sides.
spec fn Sharing.is_spaced(self, beacon: Phase, rivals: [Turn], gap: Int) -> Bool {
  every rival in rivals { gap <= time_until(rival, @radio, beacon) <= cycle - gap }
}

// The slot that leaves every rival its part of the time between them. The nearest isn't enough to
// go by, since a heavier one just beyond it may be no rival of that one's.
pub fn Sharing.fair_slot(self, beacon: Phase, rivals: [Turn]) -> Slot {
  require not rivals.is_empty()

  // However heavy the rivals, it has the beacon, and on each side a guard and 500 ticks for data,
  // if their beacons leave room for them to have as much.
  spec margin = @guard + 500
  claim if @is_spaced(beacon, rivals, @beacon_length + 2 * margin) {
    every time in beacon - margin..beacon + @beacon_length + margin { covers(result, time) }
  }

  Slot.around(beacon, @fair_reach(beacon, rivals))
}

// The slot that the radio would have if this were its only rival.
fn Sharing.reach_beside(self, beacon: Phase, rival: Turn) -> Reach {
  gap = time_until(rival, @radio, beacon)
  Reach {
    before: @lead_in(cycle - gap, rival.weight, @weight),
    after: gap - @lead_in(gap, @weight, rival.weight),
  }
}

fn Sharing.fair_reach(self, beacon: Phase, rivals: [Turn]) -> Reach {
  require not rivals.is_empty()
  claim every rival in rivals {
    result.before <= @reach_beside(beacon, rival).before
      and result.after <= @reach_beside(beacon, rival).after
  }

  // It gives up no tick that isn't some rival's part.
  claim any rival in rivals { result.before == @reach_beside(beacon, rival).before }
  claim any rival in rivals { result.after == @reach_beside(beacon, rival).after }

  first = @reach_beside(beacon, rivals[0])
  var before = first.before, after = first.after
  for rival in rivals {
    reach = @reach_beside(beacon, rival)
    before = min(before, reach.before)
    after = min(after, reach.after)
  }

  Reach { before, after }
}

// Two rivals that agree on their beacons, their weights and any group divide the cycle between them
// exactly: each tick is in the part of one of them, and none is in both.
pub proof fn parts_fill_the_cycle(ours: Sharing, own: Turn, rival: Turn) {
  require own.radio == ours.radio, own.weight == ours.weight, rival.radio != own.radio

  spec theirs = Sharing { ..ours, radio: rival.radio, weight: rival.weight }
  spec our_part = Slot.around(own.beacon, ours.reach_beside(own.beacon, rival))
  spec their_part = Slot.around(rival.beacon, theirs.reach_beside(rival.beacon, own))
  claim every time: Int { covers(our_part, time) != covers(their_part, time) }
}

// The time back to one rival's beacon and on to it, and how much the two radios need between them.
data Spacing { gaps: Gaps, need: Int }

// There's one for each rival. Where reports of it differ, the nearest and the heaviest count.
fn Sharing.spacings(self, beacon: Phase, rivals: [Turn]) -> List<Spacing> {
  // Outside a group, two radios of weight 0 that needed nothing would only follow each other, and
  // never make way. So between them they need a hundredth of what the heaviest rival does.
  heaviest = rivals.max_by(rival => rival.weight)?.weight else return []
  least_need = if @group is none { @need(heaviest) / 100 } else { 0 }
  var spacings = Map<RadioId, Spacing>()
  for rival in rivals {
    gap = time_until(rival, @radio, beacon)
    edit spacing = spacings.get_or_insert(rival.radio, Spacing {
      gaps: Gaps { before: cycle, after: cycle },
      need: least_need,
    })

    spacing.gaps.before = min(spacing.gaps.before, cycle - gap)
    spacing.gaps.after = min(spacing.gaps.after, gap)
    spacing.need = max(spacing.need, @need(@weight) + @need(rival.weight))
  }

  spacings.values()
}

// The move that would give the gaps to these two rivals their shares of the time between them.
fn Sharing.move_between(self, earlier: Spacing, later: Spacing) -> Int {
  span = earlier.gaps.before + later.gaps.after
  least = @beacon_length + 2 * (@guard + @leeway)
  @divide(span, least, earlier.need, later.need) - earlier.gaps.before
}

// How much later the beacon should be. It aims between the rivals that press it hardest from each
// side, and goes halfway there, as it would to a midpoint.
pub fn Sharing.nudge(self, beacon: Phase, rivals: [Turn]) -> Int {
  var spacings = @spacings(beacon, rivals)
  spacings.sort_by_int(spacing => spacing.gaps.before)
  @aim(spacings) / 2
}

// The greatest move that some earlier rival asks for and every later one allows. It's quick if the
// nearest earlier rivals come first, since few of the rest then press harder.
fn Sharing.aim(self, spacings: [Spacing]) -> Int {
  claim every earlier in spacings {
    any later in spacings { @move_between(earlier, later) <= result }
  }

  claim spacings.is_empty() or any earlier in spacings {
    every later in spacings { result <= @move_between(earlier, later) }
  }

  var aim = -cycle, tightest: Size = 0
  for earlier in spacings {
    // The later rival that held back the last one usually rules this one out.
    if @move_between(earlier, spacings[tightest]) <= aim { continue }
    tightest =
      spacings.find_min_by(later => @move_between(earlier, later)) else panic("it isn't empty")
    aim = max(aim, @move_between(earlier, spacings[tightest]))
  }

  aim
}
