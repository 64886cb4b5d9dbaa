// How to play. It's shown before the first flight, and whenever a flight is paused.
import extra/term_ui as ui
import extra/tui { Run, Style }

const story = """
  You're a frigatebird with 2,400 km of ocean to the north, and you can't settle on the sea. Circle under white clouds to climb, glide between them, and keep out of storms.

  Rest each half of your brain by closing its eye. That side of the screen freezes, but the real storms keep moving. If a half gets too tired, it's forced to nap.
  """

const keys: List<(Text, Text)> = [
  ("A  D", "close or open the left eye, or the right"),
  ("S", "both eyes: the fastest rest, but no steering"),
  ("← →", "steer"),
  ("Space", "circle, or glide on"),
  ("↑", "flap, with both eyes open: it's very tiring. You hold"),
  ("", "three, and 3 seconds of circling upward earn one back"),
]

pub fn show(prompt: Str, has_stalled: Bool) {
  ui.column(() => {
    if has_stalled {
      ui.text("The terminal fell behind.", style: Style { color: :red, bold: true })
    }

    ui.label(prompt, style: Style { color: :yellow, bold: true })
  })

  ui.text(story)
  ui.column(
    () => for (key, meaning) in keys {
      ui.styled_text([
        Run { text: key.pad_end(7), style: Style { color: :cyan, bold: true } },
        Run { text: meaning },
      ])
    }
  )
}
