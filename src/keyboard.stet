// Holds keys back from the UI while the bird flies.
//
// The UI draws the whole screen again for each key that it gets, even one that does nothing, so a
// key that repeats would crowd out the ticks. Most keys wait for a tick anyway, and the view
// collects those from the Backlog.
import screen_io { ScreenIo }
import extra/tui { Event, InputParser }
import ./controls

const max_sequence_bytes = 4096

// A Ctrl-L that comes sooner than this after the last is from a held key, and has nothing to mend.
const repeat_gap = 500ms

pub shared port Backlog = Keys { set_holding, sift, take_keys }

default Backlog = Keys {}

// `unsent` is the start of a key that hasn't all arrived, unless the UI has been given that.
pub type Keys {
  is_holding: Bool = false,
  held: List<Event> = [],
  parser: InputParser = InputParser.new(max_sequence_bytes),
  unsent: List<u8> = [],
  last_read: MonotonicTime? = none,
  last_ctrl_l: MonotonicTime? = none,
}

fn Keys.set_holding(edit self, is_holding: Bool) { @is_holding = is_holding }

fn Keys.take_keys(edit self) -> List<Event> { replace(edit @held, []) }

// Returns the bytes that the UI has to get now. After a key that can't wait, it gets all that
// follow until the view asks for keys to be held again, so that they stay in order.
fn Keys.sift(edit self, bytes: [u8], now: MonotonicTime) -> List<u8> {
  if @parser.next_timeout() is some(wait) and not is_within(wait, @last_read, now) {
    // What looked like the start of a key was the whole of one, such as Alt and [.
    @parser.flush()
    while @parser.next() is not none {}
    @unsent.clear()
  }

  // The UI has to get the rest of a key whose start it has, and a byte that may be Esc.
  if (@parser.is_waiting() and @unsent.is_empty()) or bytes.ends_with("\x1b") {
    @is_holding = false
  }

  @last_read = now
  @parser.push(bytes)
  @unsent.extend(bytes)
  var urgent = List<u8>(), held_bytes = 0
  while @parser.next() is some(event) {
    if not can_wait(event) { @is_holding = false }
    if not @is_holding { continue }
    held_bytes += @parser.last_bytes().size
    if event is :key(:char('l'), :ctrl) {
      // This redraws the screen, which needn't be in order with the other keys.
      if not is_within(repeat_gap, @last_ctrl_l, now) { urgent.extend(@parser.last_bytes()) }
      @last_ctrl_l = now
    } else {
      @held.push(event)
    }
  }

  @unsent.remove_range(0, held_bytes)
  if @parser.bytes_to_end_paste() is not none { @is_holding = false }
  if not @is_holding { urgent.append(replace(edit @unsent, [])) }
  urgent
}

fn is_within(gap: Duration, earlier: MonotonicTime?, now: MonotonicTime) -> Bool {
  earlier is some(time) and now - time < gap
}

fn can_wait(event: Event) -> Bool { not controls.acts_at_once(event) and event is not :paste(_) }

// Goes between the UI and the terminal.
pub data Sieve {}

pub Sieve is ScreenIo {
  forward size, palette, is_full_screen, hold, release, draw, write, wait_for_resize, suspend

  fn read(self, max_bytes: Size) -> ScreenIo.read {
    loop {
      answer = ScreenIo.read(max_bytes)
      :bytes(typed) = answer else return answer
      urgent = Backlog.sift(typed, Clock.monotonic())
      if not urgent.is_empty() { return :bytes(urgent) }
    }
  }
}
