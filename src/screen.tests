// Reads back what the game has drawn. It goes by the screen alone, and asks the game's code
// nothing.
import extra/tui { Frame, Style }
import ./brain { Side }

pub data Screen { frame: Frame }

pub data ScreenCell { column: Int, row: Int, symbol: Char, style: Style }

pub fn Screen.text(self) -> Text { @frame.text() }

pub fn Screen.shows(self, words: Str) -> Bool { @text().contains(words) }

pub fn Screen.lines(self) -> List<Text> { @text().lines().map(line => "{line}") }

// Returns a row with one space between its words, and none around them.
pub fn Screen.words_in(self, row: Int) -> Text { single_spaced(@lines()[row]) }

fn single_spaced(text: Str) -> Text { text.words().list().join(" ") }

// Returns every cell, row by row.
pub fn Screen.cells(self) -> List<ScreenCell> {
  var cells = List<ScreenCell>()
  for row, runs in @frame.runs() {
    var line = runs.flat_map(run => run.text.char_list().map(symbol => (symbol, run.style)))
    line.grow_to(@frame.columns, (' ', Style {}))
    for column, (symbol, style) in line { cells.push(ScreenCell { column, row, symbol, style }) }
  }

  cells
}

// In flight, a row of gauges is above the picture. Below it are the height, a notice and the keys.
pub fn Screen.picture(self) -> List<ScreenCell> {
  @cells().filter(cell => 1 <= cell.row < @frame.rows - 3)
}

pub fn Screen.progress(self) -> Text { @words_in(@frame.rows - 3) }

pub fn Screen.notice(self) -> Text { @words_in(@frame.rows - 2) }

pub fn Screen.last_line(self) -> Text { @lines()[@frame.rows - 1] }

// Returns what a half's gauge says after its bar.
pub fn Screen.reading(self, side: Side) -> Text {
  (left, some(right)) = @words_in(0).cut_text("right") else panic("there are no gauges")
  words = if side is :left { left.trim_prefix("left") } else { right }
  words.words().list()[1..].join(" ")
}

// Returns one side of the picture on an 80 by 24 screen, apart from the cells around the bird.
pub fn Screen.side(self, side: Side) -> List<ScreenCell> {
  @picture().filter(cell => {
    is_near_bird = 32 <= cell.column < 48 and 10 <= cell.row < 19
    (cell.column < 40) == (side is :left) and not is_near_bird
  })
}

pub fn Screen.cloud_marks(self) -> List<ScreenCell> {
  @picture().filter(cell => cell.symbol is '^' | 'x')
}

// Returns the words inside the guide's box, without any scroll bar.
pub fn Screen.guide(self) -> Text {
  rows = @text().lines().filter_map(line => line.split_text("│").get(1))
  single_spaced(rows.join(" ").replace("┃", ""))
}
