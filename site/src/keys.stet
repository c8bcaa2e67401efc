// The keyboard, with which a whole shift can be played.
import widgets/shortcuts
import ./play
import ./rules/commands { Command }
import ./rules/heads { Head }

type Shortcut = choose(Head) | command(Command) | unbraid | pause

const bindings = Head.all.map(head => binding(:choose(head), head.title, "{Int(head) + 1}"))
  + Command.all.map(command => binding(:command(command), command.title, command.shortcut))
  + [binding(:unbraid, "Unbraid", "u"), binding(:pause, "Pause", "escape")]

fn binding(id: Shortcut, label: Str, keys: Str) -> shortcuts.Command<Shortcut> {
  shortcuts.Command { id, label, keys }
}

var listener = shortcuts.Listener()

pub fn press(event: KeyEvent) {
  if play.phase != :working { return }
  shortcut = @listener.press(event, bindings) else return
  match shortcut {
    :choose(head) => play.choose(head)
    :command(command) => play.command(command)
    :unbraid => play.unbraid()
    :pause => play.pause()
  }
}
