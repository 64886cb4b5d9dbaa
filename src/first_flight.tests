// Plays README.md's first flight, as a quick player would and as a slow one would.
import ./main { choose_ocean, choose_palette, run_watched, screen_at, type_at }

with main

test "the first flight runs as README.md shows it" {
  run_as_written()
  choose_ocean(108)
  choose_palette(:ansi16)
  circles_at = 1s + each(50ms, 550ms, 950ms)
  naps_at = each(5150ms, 8050ms)
  wakes_at = naps_at + each(7s, 9s)
  glides_at = wakes_at + 2s
  gives_up_at = glides_at + 3s
  type_at(1s, " ")
  type_at(circles_at, " ")
  type_at(naps_at, "a")
  type_at(wakes_at, "a")
  type_at(glides_at, " ")
  type_at(gives_up_at, "qq")
  type_at(gives_up_at + 2s, "qq")

  code = run_watched(() => {
    expect screen_at(500ms).shows("Space takes off, and Q quits.")
    expect screen_at(circles_at + 200ms).notice() == "Climbing. This is a good time for a nap."
    expect screen_at(5s).notice() == "You're at the cloud's base. Space glides on."
    for (time, stage) in [(1s, "dozing"), (3s, "asleep"), (6500ms, "deep")] {
      expect screen_at(naps_at + time).reading(:left).starts_with(stage)
    }

    expect screen_at(naps_at + 6600ms).notice() == "There's too little lift here. Space glides on."
    expect screen_at(wakes_at + 500ms).reading(:left).starts_with("stirring")
    expect screen_at(wakes_at + 1200ms).reading(:left) == "awake"

    map = screen_at(gives_up_at + 1500ms)
    expect map.shows("You gave up the crossing.") and map.shows("left half: 1 nap, 0 forced")
    expect map.cells().any(cell => cell.symbol == 'L') and map.last_line().ends_with("Q quit")
  })

  expect code == 0
}
