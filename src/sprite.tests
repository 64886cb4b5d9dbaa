// The bird is at the top left corner of column 40 and row 13.
const grid = Grid { columns: 80, rows: 20 }

fn drawing(flier: Bird) -> Text {
  var text = ""
  for row in 9..=17 {
    for column in 32..=48 { text.push_char(symbol_at(flier, grid, column, row) else ' ') }
    text.push('\n')
  }

  text
}

test "every course has its own drawing, with one arrow" {
  drawings = List.filled_by(16, course => drawing(Bird { course: bird.Course(course) }))
  expect Set.of(drawings).size == 16
  expect drawings.all(text => text.char_list().count(char => arrows.has(char)) == 1)
}

test "a circling bird turns, and its arrow keeps to the course" {
  circling = Bird { course: 4, motion: :circling(6) }
  expect drawing(circling) != drawing(Bird { course: 4 })
  expect symbol_at(circling, grid, 47, 13) == '→'
}
