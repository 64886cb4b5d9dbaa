// Measures colors as a terminal shows them, with xterm's palette.
import colors { ColorSupport }
import extra/tui { Color, Run, Style }

const basic_colors = [
  0x000000, 0xcd0000, 0x00cd00, 0xcdcd00, 0x0000ee, 0xcd00cd, 0x00cdcd, 0xe5e5e5,
  0x7f7f7f, 0xff0000, 0x00ff00, 0xffff00, 0x5c5cff, 0xff00ff, 0x00ffff, 0xffffff,
]

const named_colors = [Color.black, :red, :green, :yellow, :blue, :magenta, :cyan, :white]
const cube_levels = [0, 95, 135, 175, 215, 255]

// Returns the red, green and blue of what's sent for a color to a terminal with this palette.
pub fn as_shown(color: Color, palette: ColorSupport) -> (Int, Int, Int) {
  sent = tui.format_runs([Run { text: "x", style: Style { color } }], palette)
  (codes, _) = sent.trim_prefix("\x1b[").cut('m')
  shown = Style {}.after_codes(codes).color
  match shown {
    :rgb(red, green, blue) => (Int(red), Int(green), Int(blue))
    :numbered(number) => numbered(number)
    else => numbered(named_colors.find(shown) else panic("the usual color could be anything"))
  }
}

fn numbered(number: Int) -> (Int, Int, Int) {
  if number < 16 {
    hex = basic_colors[number]
    (hex >> 16, (hex >> 8) & 255, hex & 255)
  } else if number < 232 {
    place = number - 16
    (cube_levels[place / 36], cube_levels[place / 6 % 6], cube_levels[place % 6])
  } else {
    level = 8 + 10 * (number - 232)
    (level, level, level)
  }
}

pub fn luminance(color: Color, palette: ColorSupport) -> F64 {
  (red, green, blue) = as_shown(color, palette)
  0.2126 * light_of(red) + 0.7152 * light_of(green) + 0.0722 * light_of(blue)
}

fn light_of(level: Int) -> F64 { colors.srgb_to_linear(F64(level) / 255.0) }

// Returns WCAG's ratio, which goes from 1 to 21.
pub fn contrast(one: Color, other: Color, palette: ColorSupport) -> F64 {
  ratio = (luminance(one, palette) + 0.05) / (luminance(other, palette) + 0.05)
  max(ratio, 1.0 / ratio)
}

expect contrast(:black, :numbered(231), :ansi256).to_fixed(2) == "21.00"
expect contrast(:rgb(255, 255, 255), :rgb(118, 118, 118), :true_color).to_fixed(2) == "4.54"
expect as_shown(:rgb(15, 70, 110), :ansi256) == (0, 95, 95)
