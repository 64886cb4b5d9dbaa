// The record of a flight, with one entry for each tick.
import ./bird { Height }
import ./brain { Side, State }
import ./ocean { Point }

// How one half spent a tick.
pub data Sleep { state: State, is_deep: Bool }

// Where the bird was at the end of a tick, and how each half spent that tick.
pub data Entry { position: Point, height: Height, is_stormy: Bool, left: Sleep, right: Sleep }

pub fn Entry.sleep(self, side: Side) -> Sleep {
  claim result == match side {
    :left => @left
    :right => @right
  }

  if side is :left { @left } else { @right }
}

// An unbroken sleep of one half, which starts at the entry numbered `first`.
pub data Nap { side: Side, first: Size, ticks: Size, is_forced: Bool }

// Returns one half's naps, in order.
pub fn naps(entries: [Entry], side: Side) -> List<Nap> {
  // Each tick of sleep is in a nap, and each tick of a nap was slept.
  claim result.sum(nap => nap.ticks)
    == entries.count(entry => entry.sleep(side).state is not :awake)
  claim every nap in result { nap.side == side and is_whole_nap(entries, nap) }
  claim every at in 1..result.size { result[at - 1].end() <= result[at].first }

  var found = List<Nap>(), previous = State.awake
  for at, entry in entries {
    invariant previous == if at == 0 { State.awake } else { entries[at - 1].sleep(side).state }
    invariant if previous is not :awake { found.size > 0 and found[found.size - 1].end() == at }

    state = entry.sleep(side).state
    if state is not :awake {
      if continues_nap(previous, state) and found.pop() is some(nap) {
        found.push(Nap { ..nap, ticks: nap.ticks + 1 })
      } else {
        found.push(Nap { side, first: at, ticks: 1, is_forced: state is :forced })
      }
    }

    previous = state
  }

  found
}

// Stirring ends with the eye open, so a nap on the very next tick is a new one.
table continues_nap(previous: State, state: State) -> Bool {
  :napping                 | :napping     => true
  :napping or :stirring(_) | :stirring(_) => true
  :forced                  | :forced      => true
  _                        | _            => false
}

spec fn Nap.end(self) -> Int { @first + @ticks }

// The half slept in this way on each tick of the nap, with a break at each end and none between.
spec fn is_whole_nap(entries: [Entry], nap: Nap) -> Bool {
  nap.ticks > 0
    and nap.end() <= entries.size
    and (nap.end() == entries.size or has_break_before(entries, nap.end(), nap.side))
    and every at in nap.first..nap.end() {
      state = entries[at].sleep(nap.side).state
      state is not :awake
        and (state is :forced) == nap.is_forced
        and has_break_before(entries, at, nap.side) == (at == nap.first)
    }
}

spec fn has_break_before(entries: [Entry], at: Int, side: Side) -> Bool {
  if not 0 < at < entries.size { return true }
  state = entries[at].sleep(side).state
  match entries[at - 1].sleep(side).state {
    :awake => true
    :napping => state is :awake | :forced
    :stirring(_) => state is not :stirring(_)
    :forced => state is not :forced
  }
}

// Returns the length of the track, leaving out the circles.
pub fn kilometers_flown(start: Point, entries: [Entry]) -> F64 {
  var total = 0.0, from = start
  for entry in entries {
    total += (entry.position - from).length()
    from = entry.position
  }

  total
}
