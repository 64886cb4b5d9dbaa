import colors { ColorSupport }
import ./legibility
import ./player { ctrl_c }

with main

test "q shows the map and then quits, and the terminal is put back" {
  // If the q were lost, the program would rightly keep running.
  run_as_written()
  type_at(1s, " a")
  type_at(2s, "qq")
  type_at(4s, "qq")
  expect main() == 0 and Terminal.mode is :normal
  expect was_ever_sent("~") and was_ever_sent("You gave up")
}

test "q at the guide quits at once" {
  run_as_written()
  type_at(1s, "q")
  expect main() == 0 and was_ever_sent("Space takes off")
}

test "the ocean is painted only if the terminal has the colors for it" {
  run_as_written()
  (palette, is_painted) =
    each((ColorSupport.ansi256, true), (ColorSupport.no_color, false), (ColorSupport.ansi16, false))
  choose_palette(palette)
  type_at(1s, "q")
  expect main() == 0 and was_ever_sent("▀") == is_painted
}

test "the shallows are painted in true color, and left out of the flat sea of 256 colors" {
  run_as_written()
  (palette, has_shallows) = each((ColorSupport.true_color, true), (ColorSupport.ansi256, false))
  choose_ocean(2)
  choose_palette(palette)
  type_at(1s, " ")
  type_at(1200ms, ctrl_c)
  _ = run_watched(() => {
    expect has_shallows == screen_at(1050ms).picture().any(cell => {
      (red, green, blue) = legibility.as_shown(cell.style.background, :true_color)
      red < 100 and green > 170 and blue > 170
    })
  })
}

test "Ctrl-C isn't a success" {
  run_as_written()
  type_at(1s, ctrl_c)
  expect main() == 130
}

test "the terminal is put back after SIGTERM" {
  run_as_written()  // If the signal were lost, the program would rightly keep running.
  Signals.after(1s, :term)
  _ = main()
  expect Terminal.mode is :normal and Signals.exit_signal == :term
}

test "--seed chooses the ocean" {
  run_as_written()
  Env.arguments = ["--seed", "4294967295"]
  type_at(1s, " ")
  type_at(2s, "qq")
  type_at(4s, "qq")
  expect main() == 0 and was_ever_sent("over ocean 4294967295")
}

test "a seed has to be a whole number" {
  Env.arguments = ["--seed", each("-1", "x", "4294967296")]
  type_at(1s, ctrl_c)  // If the argument is damaged into a good one, a game starts.
  expect main() == 2
}

test "it says so if there's no terminal" {
  Terminal.attached = false
  expect main() == 1 and Log.lines.any(line => line.contains("can't use the terminal"))
}
