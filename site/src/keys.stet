// The keyboard's shortcuts.
import widgets/shortcuts { Command }
import ./controls { Tool }
import ./session

pub type Shortcut = play_or_pause | turn_next_mill | pick(Tool) | undo | cancel

pub const commands: List<Command<Shortcut>> = [
  Command { id: :play_or_pause, label: "Play or pause", keys: "p" },
  Command { id: :turn_next_mill, label: "Turn the next mill", keys: "t" },
  Command { id: :pick(:mill), label: "Mill", keys: "m" },
  Command { id: :pick(:basin), label: "Basin", keys: "b" },
  Command { id: :pick(:ditch), label: "Ditch", keys: "d" },
  Command { id: :pick(:plan(:grain)), label: "Plan grain", keys: "1" },
  Command { id: :pick(:plan(:hay)), label: "Plan hay", keys: "2" },
  Command { id: :pick(:plan(:tulips)), label: "Plan tulips", keys: "3" },
  Command { id: :undo, label: "Undo", keys: "u" },
  Command { id: :cancel, label: "Cancel", keys: "escape" },
]

var listener = shortcuts.Listener()

pub fn press(event: KeyEvent) {
  if session.game.is_over() { return }
  shortcut = @listener.press(event, commands) else return

  // A held key acts once, except that T goes on from mill to mill.
  if event.repeat and shortcut != :turn_next_mill { return }
  match shortcut {
    :play_or_pause => session.play_or_pause()
    :turn_next_mill => controls.turn_next_mill()
    :pick(tool) => controls.toggle_tool(tool)
    :undo => controls.undo()
    :cancel => controls.put_tool_away()
  }
}
