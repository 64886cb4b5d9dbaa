import ./player { Player }
import ./view { Pause }

test "the whole guide shows at 80 by 24, with depth, stirring and weariness" {
  var player = Player.new()
  player.wait_ticks(each(0, 1))
  player.game.pause = each(Pause.all)
  guide = player.look().guide()
  for words in [
    "You're a frigatebird",
    "as it deepens: dozing, asleep, then deep",
    "A deep eye stirs for a second",
    "no deep sleep makes a half weary",
  ] {
    expect guide.contains(words)
  }

  expect guide.ends_with("earn one back") and not guide.contains("…")
  lines = player.look().lines()
  expect lines[2].contains("╭") and lines[20].contains("╰")
}

test "the guide says how to earn flaps, and leaves the gauges in sight after a stall too" {
  var player = Player.new()
  player.game.pause = each(Pause.all)
  expect player.look().shows("3 seconds of circling upward earn one back")
  expect player.look().shows("1,200 m")
}
