import ./ocean { point }

// Makes an entry in which neither half is deep.
pub fn entry_at(position: Point, left: State = :awake, right: State = :awake) -> Entry {
  Entry {
    position,
    height: 100,
    is_stormy: false,
    left: Sleep { state: left, is_deep: false },
    right: Sleep { state: right, is_deep: false },
  }
}

test "a nap runs until the eye opens, and a forced one is told from a chosen one" {
  states = [State.napping, :napping, :awake, :forced, :forced, :forced, :napping]
  entries = states.map(state => entry_at(point(0.0, 0.0), state))
  expect naps(entries, :left) == [
    Nap { side: :left, first: 0, ticks: 2, is_forced: false },
    Nap { side: :left, first: 3, ticks: 3, is_forced: true },
    Nap { side: :left, first: 6, ticks: 1, is_forced: false },
  ]
  expect naps(entries, :right).is_empty()
}

test "the distance flown counts every leg" {
  entries = [entry_at(point(3.0, 4.0)), entry_at(point(0.0, 0.0))]
  expect kilometers_flown(point(0.0, 0.0), entries) == 10.0
  expect kilometers_flown(point(0.0, 0.0), []) == 0.0
}
