// The record of a flight, with one entry for each tick.
import ./bird { Height }
import ./brain { Side, State }
import ./ocean { Point }

// Where the bird was at the end of a tick, and how each half spent that tick.
pub data Entry { position: Point, height: Height, is_stormy: Bool, left: State, right: State }

pub fn Entry.state(self, side: Side) -> State {
  if side is :left { @left } else { @right }
}

// An unbroken sleep of one half, which starts at the entry numbered `first`.
pub data Nap { side: Side, first: Size, ticks: Size, is_forced: Bool }

// Returns one half's naps, in order.
pub fn naps(entries: [Entry], side: Side) -> List<Nap> {
  // Each tick of sleep is in a nap, and each tick of a nap was slept.
  claim result.sum(nap => nap.ticks) == entries.count(entry => entry.state(side) is not :awake)

  var found = List<Nap>(), previous = State.awake
  for at, entry in entries {
    state = entry.state(side)
    if state is not :awake {
      if state == previous and found.pop() is some(nap) {
        found.push(Nap { ..nap, ticks: nap.ticks + 1 })
      } else {
        found.push(Nap { side, first: at, ticks: 1, is_forced: state is :forced })
      }
    }

    previous = state
  }

  found
}

// Returns the length of the track, leaving out the circles.
pub fn kilometers_flown(start: Point, entries: [Entry]) -> F64 {
  var total = 0.0, from = start
  for entry in entries {
    total += (entry.position - from).length()
    from = entry.position
  }

  total
}
