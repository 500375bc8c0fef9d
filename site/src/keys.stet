// The keys that work anywhere on the page. A bowl that has the focus has more, in surface.stet.
import widgets/shortcuts { Command }
import ./bench
import ./bowls { Bowl }
import ./gold { Tool }
import ./player
import ./tabbing
import ./tools

pub type Shortcut = strike(Bowl) | rub(Bowl) | play_together | hush | pick_up(Tool) | undo

pub const commands: List<Command<Shortcut>> = [
  Command { id: :strike(:dusk), label: "Strike Dusk", keys: "a" },
  Command { id: :rub(:dusk), label: "Rub Dusk", keys: "q" },
  Command { id: :strike(:tide), label: "Strike Tide", keys: "s" },
  Command { id: :rub(:tide), label: "Rub Tide", keys: "w" },
  Command { id: :strike(:frost), label: "Strike Frost", keys: "d" },
  Command { id: :rub(:frost), label: "Rub Frost", keys: "e" },
  Command { id: :play_together, label: "Play all three", keys: "p" },
  Command { id: :hush, label: "Hush", keys: "h" },
  Command { id: :pick_up(:brush), label: "Take the brush", keys: "b" },
  Command { id: :pick_up(:scraper), label: "Take the scraper", keys: "x" },
  Command { id: :undo, label: "Undo", keys: "mod+z" },
]

var listener = shortcuts.Listener()

// A key that's held does its work once.
pub fn hear(event: KeyEvent) {
  if event.key == "Tab" { tabbing.scroll_to_the_focus() }
  if @listener.press(event, commands) is some(shortcut) and not event.repeat { run(shortcut) }
}

fn run(shortcut: Shortcut) {
  match shortcut {
    :strike(bowl) => player.strike(bowl)
    :rub(bowl) => player.toggle_rubbing(bowl)
    :play_together => player.play_together()
    :hush => player.hush()
    :pick_up(tool) => tools.pick_up(tool)
    :undo => bench.undo_last()
  }
}
