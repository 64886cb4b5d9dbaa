fn brain_with(left: Energy, right: Energy) -> Brain {
  Brain { left: Half { energy: left }, right: Half { energy: right } }
}

fn Brain.soar(edit self, ticks: Int) {
  for _ in 0..ticks { @tick(:soaring) }
}

test "one half rests while the other tires, and both together rest faster" {
  var brain = brain_with(500, 500)
  brain.set_eye(:left, true)
  brain.soar(10)
  expect (brain.left.energy, brain.right.energy) == (510, 480)

  brain.set_eye(:right, true)
  brain.soar(10)
  expect (brain.left.energy, brain.right.energy) == (565, 500)
}

test "a tick earns by the depth before it, in a chosen nap or a forced one" {
  (depth, alone, together) = each(
    (Size(0), 1, 2),
    (Size(19), 1, 2),
    (Size(20), 5, 9),
    (Size(59), 5, 9),
    (Size(60), 8, 14),
    (Size(5000), 8, 14),
  )
  var brain = Brain { left: Half { energy: 200, state: each(State.napping, :forced), depth } }
  is_together = each(false, true)
  brain.set_eye(:right, is_together)
  brain.soar(1)
  expect brain.left.energy == 200 + if is_together { together } else { alone }
  expect brain.left.depth == depth + if is_together { 2 } else { 1 }
}

test "a forced nap counts as a closed eye, so it speeds the other half's rest" {
  var brain = Brain {
    left: Half { energy: 40, state: :forced },
    right: Half { energy: 500, state: :napping },
  }

  brain.soar(10)
  expect (brain.left.energy, brain.right.energy) == (60, 520)
}

test "a full half goes on deepening" {
  var brain = Brain.new()
  brain.set_eye(:right, true)
  brain.soar(60)
  expect brain.right.energy == 1000 and brain.right.stage() is :deep
}

test "a blink within a tick keeps a nap's depth, and a waking tick loses it" {
  var brain = Brain.new()
  brain.set_eye(:left, true)
  brain.soar(15)
  for is_closed in [false, true] { brain.set_eye(:left, is_closed) }
  brain.soar(5)
  expect brain.left.stage() is :asleep and brain.left.energy == 720

  for is_closed in [false, true] {
    brain.set_eye(:left, is_closed)
    brain.soar(1)
  }

  expect brain.left.stage() is :dozing and brain.left.energy == 719
  brain.soar(19)
  expect brain.left.stage() is :asleep and brain.left.energy == 738
}

test "a forced nap starts with no depth, even on the tick after a chosen one" {
  var brain = Brain { left: Half { energy: 50, state: :napping, warned_ticks: 40, depth: 25 } }
  brain.set_eye(:left, false)
  brain.soar(1)
  expect brain.left.state is :forced and brain.left.depth == 0
}

test "an ignored warning ends in a nap that can't be cut short, and then the eye opens" {
  side = each(Side.all)
  var brain = if side is :left { brain_with(122, 900) } else { brain_with(900, 122) }
  for _ in 0..40 {
    brain.soar(1)
    expect brain.half(side).is_warned() and brain.is_fully_awake()
  }

  brain.soar(1)
  brain.set_eye(side, false)
  expect brain.half(side) == Half { energy: 40, state: :forced, ticks_since_deep_rest: 41 }
  expect brain.half(side.other()).state is :awake

  brain.soar(77)
  expect brain.half(side).state is :forced
  brain.soar(1)
  expect brain.half(side) == Half { energy: 404 }
}

test "a nap in good time calls the warning off" {
  var brain = brain_with(122, 900)
  brain.soar(30)
  brain.set_eye(:left, true)
  brain.soar(36)
  expect brain.left == Half { energy: 162, state: :napping, depth: 36, ticks_since_deep_rest: 66 }
}

test "a warning is called off just past 120 energy" {
  (energy, warned_ticks) = each((Energy(119), 30), (Energy(120), 0))
  var brain = Brain { left: Half { energy, state: :napping, warned_ticks: 30 } }
  brain.soar(1)
  expect brain.left.warned_ticks == warned_ticks
}

test "blinking doesn't put a forced nap off" {
  var brain = brain_with(100, 900)
  for _ in 0..2 {
    brain.soar(20)
    brain.set_eye(:left, true)
    brain.soar(1)
    brain.set_eye(:left, false)
  }

  brain.soar(1)
  expect brain.left.state is :forced
}

test "in a tie the left goes first, and the right follows" {
  var brain = brain_with(100, 100)
  brain.soar(41)
  expect brain.left.state is :forced and brain.right.state is :awake
  brain.soar(1)
  expect brain.left.state is :forced and brain.right.state is :forced
}

test "a half isn't taken while the sleeping one is more tired" {
  var brain = Brain {
    left: Half { energy: 0, state: :napping, depth: 20 },
    right: Half { energy: 40, warned_ticks: warning_ticks },
  }

  brain.soar(5)
  expect brain.right.state is :awake
  brain.soar(1)
  expect brain.right.state is :forced
}

test "two empty halves can't shield each other from a nap" {
  spent = Half { energy: 0, warned_ticks: warning_ticks }
  var brain = Brain { left: Half { energy: 0 }, right: spent }
  brain.soar(1)
  expect brain.left.state is :awake and brain.right.state is :forced
}

test "a half that's left alone is forced to nap, and that puts its weariness off" {
  var brain = Brain.new()
  brain.soar(289)
  expect not brain.left.is_warned()
  brain.soar(1)
  expect brain.left.is_warned()
  brain.soar(40)
  expect brain.left is Half { energy: 40, state: :forced, .. }
  brain.soar(77)
  expect brain.left.state is :forced
  brain.soar(1)
  expect brain.left is Half { energy: 404, state: :awake, ticks_since_deep_rest: 0, .. }
}

test "a half is weary 600 ticks after its last deep rest, whatever lighter naps it takes" {
  var brain = Brain { left: Half { energy: 396, state: :forced, depth: 77 } }
  brain.soar(1)
  for tick in 0..600 {
    expect not brain.left.is_weary()
    brain.set_eye(:left, tick % 100 < 45)
    brain.set_eye(:right, tick % 100 >= 50)
    brain.soar(1)
  }

  expect brain.left.is_weary()
}

test "a weary half spends 5, or 10 while flapping as ever" {
  (effort, fresh, weary) = each((Effort.soaring, 2, 5), (Effort.flapping, 10, 10))
  var brain = Brain {
    left: Half { energy: 500, ticks_since_deep_rest: 599 },
    right: Half { energy: 500, ticks_since_deep_rest: 600 },
  }

  brain.tick(effort)
  expect (500 - brain.left.energy, 500 - brain.right.energy) == (fresh, weary)
}

test "weariness lasts until the first tick of deep rest, in a chosen nap or a forced one" {
  (energy, is_chosen) = each((Energy(1000), true), (Energy(100), false))
  var brain = Brain { left: Half { energy, ticks_since_deep_rest: 600 } }
  brain.set_eye(:left, is_chosen)
  while not brain.left.is_asleep() { brain.soar(1) }
  brain.soar(60)
  expect brain.left.stage() is :deep and brain.left.is_weary()
  brain.soar(1)
  expect not brain.left.is_weary()
}
