// Holds keys back from the UI while the bird flies.
//
// The UI draws the whole screen again for each key that it gets, even one that does nothing, so a
// key that repeats would crowd out the ticks. Most keys wait for a tick anyway, so they can go
// around the UI:
//
//     terminal ──> Sieve ──> UI ──> view
//                    └──> Backlog ───┘
//
// The Sieve shows each read to the Backlog, and gives the UI only what the Backlog doesn't hold.
// Each time that the view runs, it takes the held keys, and says whether to hold more.
//
// So a key is held if the bird is flying, and neither it nor any key since the view last ran had to
// go to the UI. That keeps them all in order.
import screen_io { ScreenIo }
import extra/tui { Event }
import ./controls
import ./key_reader { Batch, KeyReader, Keystroke }

// A Ctrl-L that comes sooner than this after the last is from a held key, and has nothing to mend.
const repeat_gap = 500ms

// The Sieve and the view share one BacklogState through this port.
pub shared port Backlog = BacklogState { set_holding, sift, take_keys }

default Backlog = BacklogState {}

pub type BacklogState {
  is_holding: Bool = false,
  held: List<Event> = [],
  reader: KeyReader = KeyReader.new(),
  last_ctrl_l: MonotonicTime? = none,
}

fn BacklogState.set_holding(edit self, is_holding: Bool) { @is_holding = is_holding }

fn BacklogState.take_keys(edit self) -> List<Event> { replace(edit @held, []) }

// Holds the keys that can wait, and returns the bytes that the UI has to get now.
fn BacklogState.sift(edit self, bytes: [u8], now: MonotonicTime) -> List<u8> {
  batch = @reader.read(bytes, now)
  waiting = batch.keys[..if @is_holding { count_that_can_wait(batch) } else { 0 }]
  @reader.withhold(waiting)

  var urgent = List<u8>()
  for key in waiting {
    if key.event is not :key(:char('l'), :ctrl) {
      @held.push(key.event)
    } else if @should_redraw(now) {
      urgent.extend(key.bytes)
    }
  }

  if needs_ui(batch) { @is_holding = false }
  if not @is_holding { urgent.append(@reader.send_rest()) }
  urgent
}

// Counts from the front of the batch, as far as the first key that can't.
fn count_that_can_wait(batch: Batch) -> Size {
  if batch.must_go_whole { return 0 }
  batch.keys.find_where(key => not can_wait(key)) else batch.keys.size
}

fn needs_ui(batch: Batch) -> Bool {
  batch.must_go_whole or batch.ends_in_paste or not batch.keys.all(key => can_wait(key))
}

// A paste can't be withheld, since its bytes aren't known.
fn can_wait(key: Keystroke) -> Bool {
  not controls.acts_at_once(key.event) and key.event is not :paste(_)
}

// Notes a Ctrl-L. The UI redraws the screen at one, which needn't be in order with the other keys.
fn BacklogState.should_redraw(edit self, now: MonotonicTime) -> Bool {
  is_repeat = @last_ctrl_l is some(time) and now - time < repeat_gap
  @last_ctrl_l = now
  not is_repeat
}

// Stands in for the terminal, as the UI sees it.
pub data Sieve {}

pub Sieve is ScreenIo {
  forward size, palette, is_full_screen, hold, release, draw, write, wait_for_resize, suspend

  fn read(self, max_bytes: Size) -> ScreenIo.read {
    loop {
      answer = ScreenIo.read(max_bytes)
      :bytes(typed) = answer else return answer
      urgent = Backlog.sift(typed, Clock.monotonic())
      if not urgent.is_empty() { return :bytes(urgent) }
    }
  }
}
