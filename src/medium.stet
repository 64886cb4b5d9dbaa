// How the game is drawn, which depends on the colors that the terminal has.
import colors { ColorSupport }

// A poster is a painting that's fitted to 256 colors. A sketch is drawn in characters.
pub type Medium = painting | poster | sketch

pub table medium_for(palette: ColorSupport) -> Medium {
  :true_color                    => :painting
  :ansi256                       => :poster
  :ansi16 or :no_color or :plain => :sketch
}
