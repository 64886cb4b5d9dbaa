// Finds the keys in what's read from the terminal. One key can be several bytes, and a read can end
// anywhere among them.
//
// The UI has a parser of its own, which mustn't be given half of a key. So each byte is kept here
// until it's either withheld as part of a whole key, or sent.
import extra/tui { Event, InputParser }

const max_sequence_bytes = 4096

// The parser gives no bytes for a paste.
pub data Keystroke { event: Event, bytes: List<u8> }

// The keys that one read completes, and whether any of them may be withheld from the UI.
pub data Batch { keys: List<Keystroke>, must_go_whole: Bool, ends_in_paste: Bool }

pub type KeyReader {
  parser: InputParser = InputParser.new(max_sequence_bytes),
  unsent: List<u8> = [],
  has_sent_start_of_key: Bool = false,
  last_read: MonotonicTime? = none,
}

pub fn KeyReader.new() -> KeyReader { KeyReader {} }

pub fn KeyReader.read(edit self, bytes: [u8], now: MonotonicTime) -> Batch {
  if @has_waited_too_long(now) { @drop_start_of_key() }
  @last_read = now
  @unsent.extend(bytes)
  @parser.push(bytes)

  var keys = List<Keystroke>()
  while @parser.next() is some(event) {
    keys.push(Keystroke { event, bytes: @parser.last_bytes() })
  }

  // Only the UI's timer can tell Esc from the start of a longer key.
  may_end_with_esc = bytes.ends_with("\x1b")
  Batch {
    keys,
    must_go_whole: @has_sent_start_of_key or may_end_with_esc,
    ends_in_paste: @parser.bytes_to_end_paste() is not none,
  }
}

// These have to be the first keys of the latest batch.
pub fn KeyReader.withhold(edit self, keys: [Keystroke]) {
  @unsent.remove_range(0, keys.sum(key => key.bytes.size))
}

// Returns all the bytes that are left, which the caller has to give to the UI.
pub fn KeyReader.send_rest(edit self) -> List<u8> {
  @has_sent_start_of_key = @parser.is_waiting()
  replace(edit @unsent, [])
}

fn KeyReader.has_waited_too_long(self, now: MonotonicTime) -> Bool {
  @parser.next_timeout() is some(wait) and @last_read is some(time) and now - time >= wait
}

// What looked like the start of a key was the whole of one, such as Alt and [.
fn KeyReader.drop_start_of_key(edit self) {
  @parser.flush()
  while @parser.next() is not none {}
  @unsent.clear()
  @has_sent_start_of_key = false
}
