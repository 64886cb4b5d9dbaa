import extra/tui { InputParser }
import ./main { player_after, screen_after }
import ./player { ctrl_c, ctrl_l, enter, left_arrow, right_arrow, up_arrow }

// Gives a backlog each piece of input after its pause, in a flight that's drawn between the pieces.
// Returns what the UI gets, and what's held.
fn sift_in_flight(pieces: [(Duration, Text)]) -> (Text, List<Event>) {
  var backlog = BacklogState {}, now = Clock.monotonic(), sent = List<u8>()
  for (gap, piece) in pieces {
    now = now + gap
    backlog.set_holding(true)
    sent.append(backlog.sift(piece.bytes, now))
  }

  (sent.utf8_lossy(), backlog.take_keys())
}

fn events_in(bytes: [u8]) -> List<Event> {
  var parser = InputParser.new(4096), events = List<Event>()
  parser.push(bytes)
  parser.flush()
  while parser.next() is some(event) { events.push(event) }
  events
}

test "of all characters, alone or with Alt, only those that pause or leave go on reaching the UI" {
  key = "{each("", "\x1b")}{Char(u8(each(0..128)))}"
  (sent, _) = sift_in_flight(List.filled(30, (33ms, key)))
  expect sent == match key {
    "p" | "P" | "q" | "Q" | "\x03" | "\x1a" | "\x1b" | "\x1b\x1b" => key.repeat(30)
    "\x0c" => key
    else => ""
  }
}

test "Ctrl-L redraws again once it has been let go" {
  expect sift_in_flight([(0s, ctrl_l), (499ms, ctrl_l), (500ms, ctrl_l)]).0 == ctrl_l.repeat(2)
}

test "the keys that come with a Ctrl-L are still held" {
  expect sift_in_flight([(0s, "a{ctrl_l}d{ctrl_l}")]) == (ctrl_l, events_in("ad"))
}

test "the keys after one that pauses go to the UI with it, until the view holds keys again" {
  var backlog = BacklogState { is_holding: true }
  expect backlog.sift("{left_arrow}p a".bytes, Clock.monotonic()) == "p a".bytes
  expect backlog.sift("d".bytes, Clock.monotonic()) == "d".bytes
  expect backlog.take_keys() == [Event.key(:left, :plain)] and backlog.take_keys().is_empty()
}

test "a key that only looks like the start of a longer one doesn't swallow the next" {
  start = each("\x1b[", "\x1bO", "\x1bP", "\x1b]", "\x1b_")
  expect sift_in_flight([(0s, start), (50ms, "a"), (10ms, "q")]) == ("q", events_in("a"))
}

type Choices = List<u8> where it.size <= 30

test "however input is split, each key is held or sent, once and in order" (
  choices: Choices,
  cuts: List<u8>,
) {
  known = [
    "a",
    " ",
    "p",
    ctrl_c,
    "\x07",
    "é",
    left_arrow,
    "\x1bOA",
    "\x1b[1;5C",
    "\x1b",
    "\x1b[",
    "\x1b]",
    "\x1b[200~",
    "\x1b[201~",
    "\x1b[200~\x1b[201~",
  ]
  typed = choices.map(choice => known[choice % known.size]).join("")
  var backlog = BacklogState {}, ui_parser = InputParser.new(4096), handled = List<Event>()
  var rest = typed.bytes, step = 0
  while not rest.is_empty() {
    cut = Int(cuts.get(step) else 4)
    piece = rest.first_items(1 + cut % 16)
    rest = rest[piece.size..]
    step += 1
    backlog.set_holding(cut % 7 != 6)
    ui_parser.push(backlog.sift(piece, Clock.monotonic()))
    handled.append(backlog.take_keys())
    while ui_parser.next() is some(event) { handled.push(event) }
  }

  // Any unfinished key that's still here goes to the UI with the next that does.
  ui_parser.push(backlog.reader.send_rest())
  ui_parser.flush()
  while ui_parser.next() is some(event) { handled.push(event) }
  expect handled == events_in(typed)
}

type Bursts = List<(u8, u8)> where it.size <= 12

test "keys that are held back from the UI do just what they would if it got them" (bursts: Bursts)
    with main {
  run_as_written()
  set_time_limit(120s)
  keys: List<Text> = ["", "a", "D", "s", " ", "p", "z", enter, up_arrow, right_arrow, left_arrow]
  typed: List<Text> = [" "]
    + bursts.map(((first, second)) => keys[first % keys.size] + keys[second % keys.size])
    + ["", ""]
  var player = player_after(typed)
  expect screen_after(typed).text() == player.look().text()
}

test "each repeat of a held key counts, so sixteen of ← bring the course back" with main {
  run_as_written()
  (presses, arrow) = each((12, '→'), (16, '↑'))
  typed: List<Text> = [" "] + List.filled(presses / 2, left_arrow.repeat(2)) + ["", ""]
  expect screen_after(typed).picture().any(cell => cell.symbol == arrow)
}

test "a paste is no keys at all, whole or in pieces, and the next key works" with main {
  run_as_written()
  paste: List<Text> = if each(false, true) {
    ["\x1b[200~a", " q", "\x1b[201~"]
  } else {
    ["\x1b[200~a q\x1b[201~"]
  }

  presses_d = each(false, true)
  typed: List<Text> = [" "] + paste + ["", if presses_d { "d" } else { "" }, "", ""]
  screen = screen_after(typed)
  right = if presses_d { "dozing, view 0s old" } else { "awake" }
  expect screen.words_in(0) == "left ███████░░░ awake right ██████████ {right}"
  expect screen.notice().starts_with("Gliding.") and not screen.shows("Paused")
}
