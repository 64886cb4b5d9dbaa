// How to play. It's shown before the first flight, and whenever a flight is paused.
import extra/term_ui as ui
import extra/tui { Run, Style }

// With one more row, the guide would hide the bird's height on an 80 by 24 screen.
const story = """
  You're a frigatebird with 2,400 km of ocean to the north, and can't settle on the sea. Circle under white clouds to climb, and keep out of storms.

  Close an eye to rest half your brain. That side of the screen freezes, but the real storms keep moving. A half that gets too tired is forced to nap.
  Unbroken sleep rests you faster as it deepens: dozing, asleep, then deep within 6 seconds. A deep eye stirs for a second before it opens. A minute with no deep sleep makes a half weary: it tires faster until it gets some.
  """

const keys: List<(Text, Text)> = [
  ("A  D", "close or open the left eye, or the right"),
  ("S", "both eyes: the fastest rest, but no steering"),
  ("← →", "steer"),
  ("Space", "circle, or glide on"),
  ("↑", "flap, with both eyes open: it's very tiring. You hold"),
  ("", "three, and 3 seconds of circling upward earn one back"),
]

pub fn show(prompt: Str, has_stalled: Bool) {
  cause = if has_stalled { "The terminal fell behind. " } else { "" }
  ui.styled_text([
    Run { text: cause, style: Style { color: :red, bold: true } },
    Run { text: prompt, style: Style { color: :yellow, bold: true } },
  ])

  ui.text(story)
  ui.column(
    () => for (key, meaning) in keys {
      ui.styled_text([
        Run { text: key.pad_end(7), style: Style { color: :cyan, bold: true } },
        Run { text: meaning },
      ])
    }
  )
}
