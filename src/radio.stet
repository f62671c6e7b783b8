// One radio: what it does when it hears something, and when it's asked to act. It knows only its
// own clock and the beacons that it hears, so every time and phase here is on that clock, except
// inside a Beacon. moves.stet says where its beacon goes, and turns.stet and shares.stet what its
// share is.
import random
import ./beacons { Beacon }
import ./moves { max_move }
import ./neighbors {
  Neighbor, Neighbors, forget_silent, granted_by_all, is_known_to_all, limit_grants,
  rivals_known_from,
}
import ./settings { Config }
import ./shares { Sharing }
import ./slots { Phase, Slot, are_apart, covers, cycle, distance, is_inside, no_slot, phase_of }
import ./stalls { Stall }
import ./steady { Anchor }
import ./turns {
  RadioId, Roster, Turn, Weight, default_weight, gaps_around, give_way, is_clear_of,
  keeps_all_it_can,
}
import ./views { Noise, View }

// A radio claims nothing for this long after it wakes, so one missed beacon can't hide a neighbor.
const survey_length = 3 * cycle

// A pause in the data is long enough for every radio in range to send one beacon.
const pause_length = 3 * cycle / 2

// What a radio does from now until the given time, when it has to be asked again.
pub type Action = listen(until: Int) | send_data(until: Int) | send_beacon(until: Int, Beacon)

spec fn respects(slot: Slot, neighbor: Neighbor) -> Bool {
  are_apart(slot, neighbor.turn.slot) and is_clear_of(slot, neighbor.overheard)
}

pub type Radio {
  id: RadioId,
  config: Config,
  rng: random.Rng,
  survey_ends: Int,
  has_place: Bool,  // If it hasn't, it only listens, and will choose one at `next_beacon`.
  pub readonly next_beacon: Int,
  pub readonly slot: Slot = no_slot,
  weight: Weight = default_weight,       // as of the last beacon
  next_weight: Weight = default_weight,  // from the next beacon on
  roster: Roster = 0,
  anchor: Anchor? = none,  // A free radio has none.
  stall: Stall = Stall(),
  neighbors: Neighbors = Map(),
  last_beacon: Slot = no_slot,  // with a margin at each end
  noise: List<Slot> = [],       // since the last beacon
  has_collided: Bool = false,   // There was noise, here or at a neighbor, at the last beacon.
  paused_until: Int,
}
  // The slot never overlaps one that the radio knows of, whether it's one hop away or two.
  claim every _, neighbor in @neighbors { respects(@slot, neighbor) }
  claim every method {
    @id == old @id and @config == old @config and @survey_ends == old @survey_ends
  }

// Data goes only in the radio's own slot, a guard away from its ends, and only in time that every
// neighbor has reported back.
spec fn Radio.may_send_data_at(self, phase: Phase) -> Bool {
  covers(@slot, phase)
    and covers(@slot, phase - @config.guard)
    and covers(@slot, phase + @config.guard)
    and every _, neighbor in @neighbors { covers(neighbor.granted else no_slot, phase) }
}

// Whether a slot holds all the time that a beacon passes over as it moves from `from`, and a guard
// beyond where it stops.
spec fn has_room_to_move(config: Config, slot: Slot, from: Phase, move: Int) -> Bool {
  (move >= 0 or every time in from + move - config.guard..from { covers(slot, time) })
    and (move <= 0 or every time in from..from + move + config.beacon_length + config.guard {
      covers(slot, time)
    })
}

spec fn may_move(config: Config, own: Slot, neighbor: Neighbor, from: Phase, move: Int) -> Bool {
  has_room_to_move(config, own, from, move)
    and has_room_to_move(config, neighbor.granted else no_slot, from, move)
}

spec fn Radio.is_calm(self) -> Bool { not @has_collided and @noise.is_empty() }

// This is more than any `room.least_gap`. The numbers are the claims' own, so that a slip in
// room.stet can't change both. That gap has at most 3750 ticks for data, which 4000 rounds up. The
// 24 is its most for each ppm beyond 20: 8 ticks for a rival to move in, and 16 for two steady
// beacons to close in for eight cycles.
spec fn ample_gap(config: Config) -> Int {
  config.beacon_length + 2 * config.guard + 4000 + 24 * max(config.worst_drift - 20, 0)
}

spec fn are_far_apart(config: Config, a: Phase, b: Phase) -> Bool {
  ample_gap(config) <= distance(a, b) <= cycle - ample_gap(config)
}

spec fn Radio.has_room_at(self, beacon: Phase) -> Bool {
  every _, neighbor in @neighbors {
    are_far_apart(@config, beacon, neighbor.turn.beacon)
      and every turn in neighbor.overheard { are_far_apart(@config, beacon, turn.beacon) }
  }
}

spec fn Radio.ends_stall(self, move: Int) -> Bool {
  @stall.cycles >= 100 and move.abs() <= @config.guard
}

// A radio that only listens until its survey ends.
pub fn Radio.new(id: RadioId, config: Config, take rng: random.Rng, now: Int) -> Radio {
  claim result.id == id and result.config == config and result.neighbors.is_empty()
  claim result.slot.length == 0 and result.survey_ends == now + 3 * cycle
  claim result.is_calm() and result.last_beacon.length == 0 and result.stall.cycles == 0

  survey_ends = now + survey_length
  Radio {
    id,
    config,
    rng,
    survey_ends,
    has_place: false,
    next_beacon: survey_ends,
    paused_until: now,
  }
}

// A radio that sends a beacon the moment that it wakes.
pub fn Radio.eager(id: RadioId, config: Config, take rng: random.Rng, now: Int) -> Radio {
  claim result.id == id and result.config == config and result.neighbors.is_empty()
  claim result.slot.length == 0 and result.survey_ends == now + 3 * cycle
  claim result.is_calm() and result.last_beacon.length == 0 and result.stall.cycles == 0

  Radio { ..Radio.new(id, config, rng, now), has_place: true, next_beacon: now }
}

// The radio takes up the weight at its next beacon.
pub fn Radio.set_weight(edit self, weight: Weight) {
  claim identical(self, Radio { ..old self, next_weight: weight })

  @next_weight = weight
}

// From now on, the radio holds its place in the cycle while it knows of a neighbor.
pub fn Radio.make_steady(edit self) {
  claim identical(self, Radio { ..old self, anchor: @anchor })
  claim @anchor is some(anchor) and anchor.noisy_cycles == 0 and anchor.cramped_cycles == 0

  @anchor = Anchor()
}

// Takes in a beacon that began at `began_at`, and at once gives up any time that it says is taken.
pub fn Radio.hear(edit self, beacon: Beacon, began_at: Int) {
  spec sender = beacon.turn.radio
  claim @neighbors.get(sender) is some(heard)
    and heard.heard_at == began_at
    and heard.turn == beacon.turn.shifted(phase_of(began_at))
    and every turn in beacon.overheard {
      turn.radio == @id or heard.overheard.has(turn.shifted(phase_of(began_at)))
    }

  // It learns of no turn that wasn't reported, and never takes its own for a rival's.
  claim if @neighbors.get(sender) is some(heard) {
    every known in heard.overheard {
      known.radio != @id
        and any turn in beacon.overheard { known == turn.shifted(phase_of(began_at)) }
    }
  }

  // Only a report of this radio's own turn grants it anything, and any such report counts.
  claim if @neighbors.get(sender) is some(heard) {
    (heard.granted is not none) == any turn in beacon.overheard { turn.radio == @id }
  }

  claim if @neighbors.get(sender) is some(heard) and heard.granted is some(granted) {
    any turn in beacon.overheard {
      turn.radio == @id and granted == turn.slot.shifted(phase_of(began_at))
    }
  }

  claim every other: RadioId {
    other == sender or @neighbors.get(other) == (old @neighbors).get(other)
  }

  // Reported noise pauses data, and is a collision only if it met this radio's last beacon.
  claim @noise == old @noise and @last_beacon == old @last_beacon
  claim @paused_until
    == if beacon.noise.is_empty() { old @paused_until } else { began_at + 3 * cycle / 2 }
  claim @has_collided
    == (old @has_collided or any noise in beacon.noise {
      not are_apart(noise.shifted(phase_of(began_at)), @last_beacon)
    })

  claim @next_beacon == old @next_beacon and @has_place == old @has_place
  claim @weight == old @weight and @next_weight == old @next_weight
  claim identical(@anchor, old @anchor) and identical(@stall, old @stall)
  claim is_inside(@slot, old @slot)
  claim if @neighbors.get(sender) is some(heard) and respects(old @slot, heard) {
    @slot == old @slot
  }

  latest = Neighbor.from_beacon(beacon, began_at, @id)
  keep = phase_of(@next_beacon)
  @slot = give_way(@slot.without(latest.turn.slot, keep), keep, latest.overheard)
  prove is_inside(@slot, old @slot)  // So it's still clear of what the other neighbors said.
  prove every _, neighbor in @neighbors { respects(@slot, neighbor) }

  // A collision means that someone is unknown to someone else, and data may be drowning them out.
  if latest.had_noise { @paused_until = began_at + pause_length }
  if beacon.noise.any(noise => noise.shifted(phase_of(began_at)).overlaps(@last_beacon)) {
    @has_collided = true
  }

  @neighbors[beacon.turn.radio] = latest
}

// Takes in a transmission that couldn't be read. The next beacon will report it.
pub fn Radio.hear_noise(edit self, began_at: Int, ended_at: Int) {
  require began_at <= ended_at
  claim identical(self, Radio { ..old self, noise: @noise, has_collided: @has_collided })

  // All of it is added to the earlier noise, and it's a collision if it met the last beacon.
  spec heard = Slot { start: phase_of(began_at), length: min(ended_at - began_at, cycle) }
  claim @noise == old @noise + [heard]
  claim @has_collided == (old @has_collided or not are_apart(heard, @last_beacon))

  noise = Slot { start: phase_of(began_at), length: min(ended_at - began_at, cycle) }
  @noise.push(noise)
  if noise.overlaps(@last_beacon) { @has_collided = true }
}

// Call this when the radio wakes, and then whenever its last action ends.
pub fn Radio.act(edit self, now: Int) -> Action {
  // A neighbor that was heard in the last three cycles keeps its time, as do those it told us of.
  claim every id, known in old @neighbors {
    if now - known.heard_at <= 3 * cycle {
      respects(@slot, known)
        and @neighbors.get(id) is some(kept)
        and kept == Neighbor { ..known, granted: kept.granted }
    }
  }

  // A neighbor is forgotten at the first beacon after its silence outlasts the radio's patience,
  // and no sooner.
  claim every id, known in old @neighbors {
    @neighbors.has(id)
      == (result is not :send_beacon(_, _) or now - known.heard_at <= @config.patience * cycle)
  }

  // Only hearing adds a neighbor, changes what one said, or adds to what it has reported back.
  claim every id, kept in @neighbors {
    (old @neighbors).get(id) is some(known)
      and kept == Neighbor { ..known, granted: kept.granted }
      and (kept.granted is none) == (known.granted is none)
      and is_inside(kept.granted else no_slot, known.granted else no_slot)
  }

  // Time that a beacon leaves out of the slot has to be reported back again before it's used.
  claim if result is :send_beacon(_, _) {
    every _, kept in @neighbors { is_inside(kept.granted else no_slot, @slot) }
  }

  claim if now < @survey_ends and old @slot.length == 0 { @slot.length == 0 }

  // It claims new time only if it has neighbors, and they have all heard of it.
  claim if @neighbors.is_empty() or any _, kept in @neighbors { kept.granted is none } {
    is_inside(@slot, old @slot)
  }

  // Beacons are at most a cycle and a quarter apart, so three cycles span more than one miss.
  claim if result is :send_beacon(_, _) { 3 * cycle / 4 <= @next_beacon - now <= 5 * cycle / 4 }

  // A beacon announces the radio's own turn, and passes on every neighbor's and no others.
  claim if result is :send_beacon(_, beacon) {
    beacon.turn.radio == @id
      and beacon.turn.beacon == (@next_beacon - now).floor_mod(cycle)
      and beacon.turn.slot == @slot.shifted(phase_of(-now))
  }

  claim if result is :send_beacon(_, beacon) {
    beacon.overheard.size == @neighbors.size
      and every _, known in @neighbors { beacon.overheard.has(known.turn.shifted(phase_of(-now))) }
  }

  // Each beacon takes up the latest weight and announces it. A radio of weight 0 sends no data.
  claim @next_weight == old @next_weight
  claim if result is :send_beacon(_, beacon) {
    @weight == @next_weight and beacon.turn.weight == @weight
  }

  claim if result is :send_data(_) { @weight > 0 }

  // Noise is reported once, and a collision excuses only one move. No data goes out in a pause.
  claim if result is :send_beacon(_, beacon) {
    beacon.noise == (old @noise).map(noise => noise.shifted(phase_of(-now))) and @is_calm()
  }

  claim if result is :send_data(_) { now >= @paused_until }

  // Noise counts as a collision only within two ticks of the last beacon.
  claim if result is :send_beacon(_, _) {
    @last_beacon.start == phase_of(now - 2) and @last_beacon.length == @config.beacon_length + 4
  }

  // Choosing when to send a first beacon changes nothing else, so that one reports the survey's
  // noise.
  claim if result is not :send_beacon(_, _) {
    identical(self, Radio {
      ..old self,
      rng: @rng,
      has_place: @has_place,
      next_beacon: @next_beacon,
    })
  }

  // The radio keeps the time that it announced. Nothing changes before then, no action runs past
  // it, and then the beacon goes out.
  claim if now < old @next_beacon { identical(self, old self) }
  claim (result is :send_beacon(_, _)) == (now >= old @next_beacon and old @has_place)
  claim if now >= old @next_beacon { @has_place }
  claim match result {
    :listen(until) | :send_data(until) => now < until <= @next_beacon
    :send_beacon(until, _) => until == now + @config.beacon_length
  }

  // Unless it collided or the radio is alone, a beacon moves only within the radio's own slot, and
  // only in time that every neighbor has reported back. After a long stall, it may go up to a
  // guard.
  claim if result is :send_beacon(_, _) and not old @has_collided {
    move = @next_beacon - now - cycle
    @ends_stall(move) or every id, known in old @neighbors {
      if @neighbors.has(id) { may_move(@config, old @slot, known, phase_of(now), move) }
    }
  }

  // A stall counts only the beacons in a row that had a rival's too near.
  claim if result is :send_beacon(_, _) {
    @stall.cycles <= (if (old self).has_room_at(phase_of(now)) { 0 } else { old @stall.cycles + 1 })
  }

  // A steady radio stays steady, and counts only the beacons that had noise or lacked room.
  claim (@anchor is none) == (old @anchor is none)
  claim if result is :send_beacon(_, _) and old @anchor is some(before) and @anchor is some(after) {
    after.noisy_cycles <= before.noisy_cycles + (if (old self).is_calm() { 0 } else { 1 })
      and after.cramped_cycles
        <= (if (old self).has_room_at(phase_of(now)) { 0 } else { before.cramped_cycles + 1 })
  }

  // While it knows of a neighbor, its beacons are exactly a cycle apart, however uneven the turns
  // are, unless noise or a lack of room has lasted for more than eight of them.
  claim if result is :send_beacon(_, _) and @anchor is some(anchor) and not @neighbors.is_empty() {
    @next_beacon == now + cycle
      or (anchor.noisy_cycles > 8 and not (old self).is_calm())
      or anchor.cramped_cycles > 8
  }

  claim if result is :send_data(until) {
    every time in now..until { @may_send_data_at(phase_of(time)) }
  }

  if now < @next_beacon { return @act_between_beacons(now) }
  if not @has_place {
    @choose_first_beacon(now)
    return :listen(@next_beacon)
  }

  forget_silent(edit @neighbors, now, @config.patience)
  @weight = @next_weight
  @plan_next_turn(now)
  beacon = @beacon(now)
  @start_listening_for_noise(now)
  :send_beacon(now + @config.beacon_length, beacon)
}

// The part of the slot that every neighbor has reported back. Two hidden rivals may claim the same
// free time at once, but their shared neighbor reports both claims in one beacon, so whichever of
// them hears its own claim second hears the other's with it, and gives way.
pub fn Radio.confirmed_slot(self) -> Slot {
  claim is_inside(result, @slot)
  claim every _, neighbor in @neighbors { is_inside(result, neighbor.granted else no_slot) }

  granted_by_all(@neighbors, @slot, phase_of(@next_beacon))
}

fn Radio.act_between_beacons(self, now: Int) -> Action {
  require now < @next_beacon
  claim result is :listen(until) | :send_data(until) and now < until <= @next_beacon
  claim if result is :send_data(until) {
    every time in now..until { @may_send_data_at(phase_of(time)) }
  }

  if @weight == 0 { return :listen(@next_beacon) }
  if now < @paused_until { return :listen(min(@paused_until, @next_beacon)) }
  usable = @confirmed_slot().trimmed(@config.guard)
  if usable.length == 0 { return :listen(@next_beacon) }
  time_left = usable.reach(phase_of(now)).after
  if time_left == 0 {
    return :listen(min(now + distance(phase_of(now), usable.start), @next_beacon))
  }

  until = min(now + time_left, @next_beacon)
  prove every time in now..until { covers(usable, phase_of(time)) }
  :send_data(until)
}

// This is none while every weight that the radio knows of is the same as its own.
fn Radio.sharing(self, rivals: [Turn]) -> Sharing? {
  shares.by_weight(@id, @weight, @anchor is not none, @config, rivals)
}

fn Radio.choose_first_beacon(edit self, now: Int) {
  place = moves.first_place(@id, rivals_known_from(@neighbors), edit @rng)
  @next_beacon = now + 1 + distance(phase_of(now + 1), place)
  @has_place = true
}

fn Radio.plan_next_turn(edit self, now: Int) {
  claim cycle - max_move <= @next_beacon - now <= cycle + max_move
  claim if now < @survey_ends { @slot.length == 0 }
  claim every id, _ in @neighbors { (old @neighbors).has(id) }
  claim every id, known in old @neighbors {
    @neighbors.get(id) is some(kept)
      and kept == Neighbor { ..known, granted: kept.granted }
      and (kept.granted is none) == (known.granted is none)
      and is_inside(kept.granted else no_slot, known.granted else no_slot)
      and is_inside(kept.granted else no_slot, @slot)
  }

  claim if @neighbors.is_empty() or not is_known_to_all(old @neighbors) {
    is_inside(@slot, old @slot)
  }

  // After its survey, a radio with a rival claims all of its fair slot that it can, and no more.
  // Until its neighbors have all heard of it, that's only the part that it already has.
  spec known_rivals = rivals_known_from(old @neighbors)
  spec known_sharing = (old self).sharing(known_rivals)
  claim if now >= @survey_ends
      and gaps_around(@id, phase_of(@next_beacon), known_rivals) is some(gaps) {
    share = known_sharing?.fair_slot(phase_of(@next_beacon), known_rivals)
      else gaps.fair_slot(phase_of(@next_beacon), @config.beacon_length)
    allowed = if is_known_to_all(old @neighbors) {
      share
    } else {
      share.within(old @slot, phase_of(@next_beacon))
    }

    is_inside(@slot, share)
      and keeps_all_it_can(@slot, allowed, phase_of(@next_beacon), known_rivals)
  }

  // With no noise, a free radio's beacon moves only the way that it's nudged, and no farther.
  claim if @anchor is none
      and (old self).is_calm()
      and gaps_around(@id, phase_of(now), known_rivals) is some(gaps) {
    nudge = known_sharing?.nudge(phase_of(now), known_rivals) else gaps.nudge()
    min(nudge, 0) <= @next_beacon - now - cycle <= max(nudge, 0)
  }

  // A steady one's moves only away from the nearest rival, and only until the gap between them has
  // room for two guards, three quarters of a group's two leeways and any drift beyond 20 ppm. The
  // 24 is as in `ample_gap`.
  claim if @anchor is not none
      and (old self).is_calm()
      and gaps_around(@id, phase_of(now), known_rivals) is some(gaps) {
    room = @config.beacon_length
      + 2 * @config.guard
      + 3 * @config.guard.clamp(1000, 5000) / 4
      + 24 * max(@config.worst_drift - 20, 0)
    step = @next_beacon - now - cycle
    (step <= 0 or (gaps.before < gaps.after and gaps.before + step <= room))
      and (step >= 0 or (gaps.after < gaps.before and gaps.after - step <= room))
  }

  claim (@anchor is none) == (old @anchor is none)
  claim if old @anchor is some(before) and @anchor is some(after) {
    after.noisy_cycles <= before.noisy_cycles + (if (old self).is_calm() { 0 } else { 1 })
      and after.cramped_cycles
        <= (if (old self).has_room_at(phase_of(now)) { 0 } else { before.cramped_cycles + 1 })
  }

  claim if @anchor is some(anchor) and not @neighbors.is_empty() {
    @next_beacon == now + cycle
      or (anchor.noisy_cycles > 8 and not (old self).is_calm())
      or anchor.cramped_cycles > 8
  }

  // A beacon that has over a guard of confirmed time on either side isn't stalled.
  spec confirmed = (old self).confirmed_slot().reach(phase_of(now))
  claim if max(confirmed.before, confirmed.after - @config.beacon_length) > @config.guard {
    @stall.cycles == 0
  }

  claim @stall.cycles
    <= (if (old self).has_room_at(phase_of(now)) { 0 } else { old @stall.cycles + 1 })
  claim if not old @has_collided and not @ends_stall(@next_beacon - now - cycle) {
    every _, known in old @neighbors {
      may_move(@config, old @slot, known, phase_of(now), @next_beacon - now - cycle)
    }
  }

  view = @view(now)
  @note_trouble(view, now)
  @next_beacon = now + cycle + moves.choose(view, @anchor, @stall, edit @rng)
  @claim_share(view, now)
}

fn Radio.note_trouble(edit self, view: View, now: Int) {
  if edit @anchor is some(anchor) {
    anchor.observe(view.rivals, view.noise, steady.shortfall(view))
  }

  @stall.observe(view, @neighbors, now)
}

// Takes the slot around the next beacon, and the roster that it was shared by.
fn Radio.claim_share(edit self, view: View, now: Int) {
  proved require every _, neighbor in @neighbors {
    view.rivals.has(neighbor.turn) and every turn in neighbor.overheard { view.rivals.has(turn) }
  }

  beacon = phase_of(@next_beacon)
  fair = view.fair_slot(beacon)
  wanted = if is_known_to_all(@neighbors) { fair } else { fair.within(@slot, beacon) }
  @slot = if now < @survey_ends { no_slot } else { give_way(wanted, beacon, view.rivals) }
  prove is_clear_of(@slot, view.rivals)  // And that has every turn that the radio knows of.
  prove every _, neighbor in @neighbors { respects(@slot, neighbor) }
  limit_grants(edit @neighbors, @slot, beacon)
  @roster = view.sharing?.roster else 0
}

fn Radio.view(self, now: Int) -> View {
  // The gaps end at beacons that the radio knows of.
  claim (result.gaps is none) == @neighbors.is_empty()
  claim if @has_room_at(phase_of(now)) and result.gaps is some(gaps) {
    min(gaps.before, gaps.after) >= ample_gap(@config)
  }

  beacon = phase_of(now)
  rivals = rivals_known_from(@neighbors)
  View {
    radio: @id,
    config: @config,
    beacon,
    confirmed: @confirmed_slot().reach(beacon),
    gaps: gaps_around(@id, beacon, rivals),
    sharing: @sharing(rivals),
    rivals,
    noise: @worst_noise(),
  }
}

fn Radio.worst_noise(self) -> Noise {
  if @has_collided { return :collided }
  if not @noise.is_empty() { return :heard }
  if @neighbors.any((_, neighbor) => neighbor.had_noise) { :reported } else { :all_clear }
}

// Call this as a beacon goes out, with the noise so far in it.
fn Radio.start_listening_for_noise(edit self, now: Int) {
  if not @noise.is_empty() { @paused_until = now + pause_length }
  @noise.clear()
  @has_collided = false

  // The margin takes in the data on each side of a beacon that coincides exactly with this one.
  margin = 2
  @last_beacon = Slot { start: phase_of(now - margin), length: @config.beacon_length + 2 * margin }
}

fn Radio.beacon(self, now: Int) -> Beacon {
  origin = phase_of(-now)
  turn = Turn {
    radio: u32(@id),
    beacon: phase_of(@next_beacon),
    slot: @slot,
    weight: @weight,
    roster: @roster,
    is_steady: @anchor is not none,
  }

  Beacon {
    turn: turn.shifted(origin),
    overheard: @neighbors.map((_, neighbor) => neighbor.turn.shifted(origin)),
    noise: @noise.map(noise => noise.shifted(origin)),
  }
}
