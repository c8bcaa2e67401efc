// The keyboard, with which a whole shift can be played.
import widgets/shortcuts
import ./play
import ./rules/commands { Command }
import ./rules/heads { Head }

type Shortcut = choose(Head) | command(Command) | unbraid | peace | pause

const bindings = Head.all.map(head => binding(:choose(head), head.title, "{Int(head) + 1}"))
  + Command.all.map(command => binding(:command(command), command.title, command.shortcut))
  + [
    binding(:unbraid, "Unbraid", "u"), binding(:peace, "Peace", "o"),
    binding(:pause, "Pause", "escape"),
  ]

fn binding(id: Shortcut, label: Str, keys: Str) -> shortcuts.Command<Shortcut> {
  shortcuts.Command { id, label, keys }
}

var listener = shortcuts.Listener()

// Escape and Enter open and close the dialogs, so a long press of either counts only once. A dialog
// keeps its keys to itself, so each has to call this. Returns whether the key was ignored.
pub fn ignore_if_held(event: KeyEvent) -> Bool {
  is_held = event.repeat and event.key is "Escape" | "Enter"
  if is_held { event.prevent_default() }
  is_held
}

pub fn press(event: KeyEvent) {
  if ignore_if_held(event) or play.phase != :working { return }
  shortcut = @listener.press(event, bindings) else return
  match shortcut {
    :choose(head) => play.choose(head)
    :command(command) => play.command(command)
    :unbraid => play.unbraid()
    :peace => play.make_peace()
    :pause => play.pause()
  }
}
