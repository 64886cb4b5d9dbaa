// The two halves of the bird's brain: how they tire, how they rest, and when one is made to sleep.

pub const full_energy = 1000

// A half gets a warning at this energy, and a forced nap holds it until `recovered_energy`.
const drowsy_energy = 120
const recovered_energy = 400

// How many waking ticks a warning lasts.
pub const warning_ticks = 40

// How many more ticks a deep half sleeps once its eye is asked to open.
const stirring_ticks = 10

// How long a half can go without deep rest before it's weary.
const ticks_to_weary = 600

pub type Energy = Int where 0 <= it <= full_energy
pub type WarnedTicks = Int where 0 <= it <= warning_ticks
pub type StirringTicks = Int where 1 <= it <= stirring_ticks

// Each half goes by the eye that it closes.
pub type Side = left | right

pub fn Side.other(self) -> Side {
  claim result != self

  if self is :left { :right } else { :left }
}

// The energy that a waking half spends on each tick, as a rule and when it's weary.
pub table Effort | cost: Energy | weary_cost: Energy {
  soaring        | 2            | 5
  flapping       | 10           | 10
}

// The energy that a half earns on each tick of sleep, by itself and with the other asleep too.
pub table Stage | alone: Energy | together: Energy {
  dozing        | 1             | 2
  asleep        | 5             | 9
  deep          | 8             | 14
}

table stage_at(depth: Size) -> Stage {
  0..=19  => :dozing
  20..=59 => :asleep
  else    => :deep
}

pub type State = awake | napping | stirring(ticks_left: StirringTicks) | forced

// Only a tick resets `depth`, so an eye that opens and closes between two ticks keeps it.
pub data Half {
  energy: Energy,
  state: State = :awake,
  warned_ticks: WarnedTicks = 0,
  depth: Size = 0,
  ticks_since_deep_rest: Size = 0,
}

pub fn Half.is_asleep(self) -> Bool {
  claim result == (@state is :napping | :stirring(_) | :forced)

  @state is not :awake
}

pub fn Half.is_warned(self) -> Bool { @warned_ticks > 0 }

pub fn Half.stage(self) -> Stage {
  claim (result is :dozing) == (@depth < 20) and (result is :deep) == (@depth >= 60)

  stage_at(@depth)
}

// Returns whether the next tick earns deep rest. That counts even if the half is full.
pub fn Half.is_resting_deeply(self) -> Bool {
  claim result == (@state is not :awake and @depth >= 60)

  @is_asleep() and @stage() is :deep
}

pub fn Half.is_weary(self) -> Bool {
  claim result == (@ticks_since_deep_rest >= 600)

  @ticks_since_deep_rest >= ticks_to_weary
}

fn Half.after_tick(self, effort: Effort, is_other_asleep: Bool) -> Half {
  if @is_asleep() { @after_sleeping(is_other_asleep) } else { @after_waking(effort) }
}

fn Half.after_sleeping(self, is_other_asleep: Bool) -> Half {
  (rest, deepening) = if is_other_asleep { (@stage().together, 2) } else { (@stage().alone, 1) }
  energy = min(@energy + rest, full_energy)
  state: State = match @state {
    :stirring(ticks_left) => if ticks_left > 1 { :stirring(ticks_left - 1) } else { :awake }
    :forced if energy >= recovered_energy => :awake
    else => @state
  }

  Half {
    energy,
    state,
    // Sleep only holds the warning until the half is out of danger, so a blink can't reset it.
    warned_ticks: if energy > drowsy_energy { 0 } else { @warned_ticks },
    depth: if state is :awake { 0 } else { @depth + deepening },
    ticks_since_deep_rest: if @is_resting_deeply() { 0 } else { @ticks_since_deep_rest + 1 },
  }
}

fn Half.after_waking(self, effort: Effort) -> Half {
  energy = max(@energy - if @is_weary() { effort.weary_cost } else { effort.cost }, 0)
  warned_ticks = if energy > drowsy_energy { 0 } else { min(@warned_ticks + 1, warning_ticks) }
  Half { energy, warned_ticks, ticks_since_deep_rest: @ticks_since_deep_rest + 1 }
}

fn Half.has_ignored_warning(self) -> Bool { @state is :awake and @warned_ticks == warning_ticks }

// The halves start out uneven, so that a new player meets one warning at a time.
pub type Brain {
  pub readonly left: Half = Half { energy: 700 },
  pub readonly right: Half = Half { energy: full_energy },
}

pub fn Brain.new() -> Brain { Brain {} }

pub fn Brain.half(self, side: Side) -> Half {
  claim result == match side {
    :left => @left
    :right => @right
  }

  if side is :left { @left } else { @right }
}

pub fn Brain.is_fully_asleep(self) -> Bool { @left.is_asleep() and @right.is_asleep() }

pub fn Brain.is_fully_awake(self) -> Bool { not @left.is_asleep() and not @right.is_asleep() }

// Closes or opens one eye, unless it's stirring or in a forced nap. A deep one stirs first.
pub fn Brain.set_eye(edit self, side: Side, is_closed: Bool) {
  claim @half(side.other()) == (old self).half(side.other())
  claim @half(side) == Half { ..(old self).half(side), state: @half(side).state }
  claim @half(side).state == state_when_asked((old self).half(side), is_closed)

  edit half = if side is :left { @left } else { @right }
  if half.state is :awake and is_closed {
    half.state = :napping
  } else if half.state is :napping and not is_closed {
    half.state = if half.stage() is :deep { :stirring(stirring_ticks) } else { :awake }
  }
}

pub spec fn state_when_asked(half: Half, is_closed: Bool) -> State {
  match half.state {
    :stirring(_) | :forced => half.state
    :napping if not is_closed and half.depth >= 60 => :stirring(10)
    :awake | :napping => if is_closed { :napping } else { :awake }
  }
}

pub fn Brain.tick(edit self, effort: Effort) {
  claim keeps_sleep_rules(old self, self, effort)

  is_left_due = @left.has_ignored_warning()
  is_right_due = @right.has_ignored_warning()
  (@left, @right) =
    (@left.after_tick(effort, @right.is_asleep()), @right.after_tick(effort, @left.is_asleep()))

  if is_left_due and @left.energy <= @right.energy {
    @left = Half { ..@left, state: :forced, warned_ticks: 0 }
  } else if is_right_due and @right.energy <= @left.energy {
    @right = Half { ..@right, state: :forced, warned_ticks: 0 }
  }
}

// All that one tick does to the brain. These rules take their numbers from README.md, and not from
// the constants above, so that a slip in a constant can't change them too.
pub spec fn keeps_sleep_rules(before: Brain, after: Brain, effort: Effort) -> Bool {
  keeps_half_rules(before.left, before.right, after.left, after.right, effort)
    and keeps_half_rules(before.right, before.left, after.right, after.left, effort)
    and enforces_warnings(before, after)
}

spec fn keeps_half_rules(
  before: Half,
  other_before: Half,
  after: Half,
  other_after: Half,
  effort: Effort,
) -> Bool {
  rests_only_asleep(before, after)
    and after.energy == next_energy(before, other_before, effort)
    and after.depth == next_depth(before, other_before, after)
    and counts_toward_weariness(before, after)
    and is_fair_nap(before, after, other_after)
    and counts_warning(before, after)
    and wakes_on_time(before, after)
}

spec fn next_energy(half: Half, other: Half, effort: Effort) -> Int {
  if half.state is :awake {
    cost = if effort is :flapping { 10 } else if half.ticks_since_deep_rest >= 600 { 5 } else { 2 }
    max(half.energy - cost, 0)
  } else {
    min(half.energy + rest_earned(half.depth, other.state is :awake), 1000)
  }
}

spec fn rest_earned(depth: Int, is_alone: Bool) -> Int {
  if depth < 20 {
    return if is_alone { 1 } else { 2 }
  }

  if depth < 60 {
    return if is_alone { 5 } else { 9 }
  }

  if is_alone { 8 } else { 14 }
}

spec fn next_depth(before: Half, other_before: Half, after: Half) -> Int {
  if before.state is :awake or after.state is :awake { return 0 }
  before.depth + if other_before.state is :awake { 1 } else { 2 }
}

// Every tick counts, asleep or awake, and only one of deep rest starts the count again.
spec fn counts_toward_weariness(before: Half, after: Half) -> Bool {
  is_deep_rest = before.state is not :awake and before.depth >= 60
  after.ticks_since_deep_rest == if is_deep_rest { 0 } else { before.ticks_since_deep_rest + 1 }
}

// Over one tick, a sleeping half gains energy until it's full, and a waking one loses it until it's
// empty.
spec fn rests_only_asleep(before: Half, after: Half) -> Bool {
  if before.state is :awake {
    after.energy < before.energy or after.energy == 0
  } else {
    after.energy > before.energy or after.energy == full_energy
  }
}

// Over one tick, an open eye closes only for a forced nap. That takes a half that's at least as
// tired as the other, once it has been warned for 40 ticks, which are counted one at a time.
spec fn is_fair_nap(before: Half, after: Half, other: Half) -> Bool {
  is_taken =
    (before.state is :awake and after.state is not :awake) or is_newly_forced(before, after)
  after.warned_ticks <= before.warned_ticks + 1
    and if is_taken {
      after.state is :forced and after.energy <= other.energy and before.warned_ticks >= 40
    } else {
      true
    }
}

// A warning counts the waking ticks at 120 energy or less. It's over once the half is above that,
// or has been taken.
spec fn counts_warning(before: Half, after: Half) -> Bool {
  after.warned_ticks
    == if after.energy > 120 or is_newly_forced(before, after) {
      0
    } else if before.state is :awake {
      min(before.warned_ticks + 1, 40)
    } else {
      before.warned_ticks
    }
}

// Nobody stays awake by ignoring a warning. Once it has run out, the half is taken unless the other
// is more tired. In a tie, the right waits only if the left is taken on the same tick.
spec fn enforces_warnings(before: Brain, after: Brain) -> Bool {
  is_left_taken = is_newly_forced(before.left, after.left)
  is_left_taken == (is_due(before.left) and after.left.energy <= after.right.energy)
    and is_newly_forced(before.right, after.right)
      == (is_due(before.right) and after.right.energy <= after.left.energy and not is_left_taken)
}

spec fn is_due(half: Half) -> Bool { half.state is :awake and half.warned_ticks == 40 }

spec fn is_newly_forced(before: Half, after: Half) -> Bool {
  before.state is not :forced and after.state is :forced
}

// A forced nap ends at 400 energy, no sooner and no later. Time ends a chosen one only by counting
// down its stirring.
spec fn wakes_on_time(before: Half, after: Half) -> Bool {
  match before.state {
    :awake => true
    :napping => after.state is :napping
    :stirring(1) => after.state is :awake
    :stirring(ticks_left) => after.state is :stirring(next) and next == ticks_left - 1
    :forced => after.state == if after.energy >= 400 { State.awake } else { State.forced }
  }
}
