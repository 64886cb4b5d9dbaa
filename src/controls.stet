// What each key does while the bird flies. The view and the keyboard both go by this.
import extra/tui { Event, Key }
import ./flight { Command }

// A command waits for the next tick, and the others act at once.
pub type Action = command(Command) | pause | suspend | leave

pub fn action_for(event: Event) -> Action? {
  match event {
    // Q is next to A, so it only pauses, and it takes a second one to give up.
    :key(:char('p' | 'P' | 'q' | 'Q') | :escape, :plain) => :pause
    :key(:char('z'), :ctrl) => :suspend
    :key(:char('c'), :ctrl) => :leave
    :key(key, :plain) => :command(try command_for(key))
    else => none
  }
}

pub fn acts_at_once(event: Event) -> Bool {
  action_for(event) is some(action) and action is not :command(_)
}

table command_for(key: Key) -> Command? {
  :char('a') or :char('A') => Command.toggle_eye(:left)
  :char('d') or :char('D') => Command.toggle_eye(:right)
  :char('s') or :char('S') => Command.toggle_both_eyes
  :left                    => Command.turn(:left)
  :right                   => Command.turn(:right)
  :up                      => Command.flap
  :char(' ')               => Command.toggle_circling
  else                     => none
}
