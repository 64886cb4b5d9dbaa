import ./player { Player, left_arrow, right_arrow, up_arrow }

test "each eye has a key, in either case, and so do both together" {
  (keys, left, right) =
    each(("a", true, false), ("D", false, true), ("s", true, true), ("sA", false, true))
  var player = Player.new()
  player.press(keys)
  player.wait_ticks(1)
  expect player.game.flight.brain.left.is_asleep() == left
  expect player.game.flight.brain.right.is_asleep() == right
}

test "the arrows steer and flap, and Space circles" {
  var player = Player.new()
  player.press("{right_arrow}{right_arrow}{left_arrow} ")
  player.wait_ticks(1)
  expect player.game.flight.bird.course == 1 and player.game.flight.bird.motion is :circling(_)
  player.press(up_arrow)
  player.wait_ticks(1)
  expect player.game.flight.bird.motion is :flapping(_)
}
