// The keyboard's commands.
import widgets/shortcuts { Command }
import ./desk

pub type Id = next | previous | accept | leave | undo | redo | help

pub const all: List<Command<Id>> = [
  Command { id: :next, label: "Next query", keys: "j" },
  Command { id: :previous, label: "Previous query", keys: "k" },
  Command { id: :accept, label: "Accept the repair that’s shown in green", keys: "a" },
  Command { id: :leave, label: "Leave as printed, or unchecked", keys: "s" },
  Command { id: :undo, label: "Undo", keys: "mod+z" },
  Command { id: :redo, label: "Redo", keys: "mod+shift+z" },
  Command { id: :help, label: "Help", keys: "?" },
]

pub var shows_help = false
var listener = shortcuts.Listener()

pub fn set_help(is_shown: Bool) { @shows_help = is_shown }

pub fn press(key: KeyEvent) {
  match @listener.press(key, all) else return {
    :next => step(1)
    :previous => step(-1)
    :accept => if can_decide(key) and desk.best_offer is some(offer) { desk.accept(offer) }
    :leave => if can_decide(key) and desk.current is some(query) and query.is_open() {
      desk.decide(query.verdict(:left))
    }
    :undo => desk.undo_change()
    :redo => desk.redo_change()
    :help => @shows_help = true
  }
}

// A key mustn't settle a query that she hasn't seen, as one would if it were held down.
fn can_decide(key: KeyEvent) -> Bool { desk.tab is :queries and not key.repeat }

fn step(by: Int) {
  open = desk.open_queries
  if open.is_empty() { return }
  at = open.find_where(query => query.spot == desk.current?.spot)
  desk.choose(open[(at.map(index => index + by) else 0).floor_mod(open.size)].spot)
}
