// The keyboard's shortcuts.
import widgets/shortcuts { Command }
import ../rules/geometry { Point }
import ../rules/gesture { Tool }

// The keys steer a pointer of their own, whose id no mouse or finger has.
pub const keyboard_id = -1

pub type Shortcut = undo | redo | cancel | print | help | tool(Tool)

pub const commands: List<Command<Shortcut>> = [
  Command { id: Shortcut.tool(:pen), label: "Pen", keys: "p" },
  Command { id: Shortcut.tool(:line), label: "Line", keys: "l" },
  Command { id: Shortcut.tool(:circle), label: "Circle", keys: "c" },
  Command { id: Shortcut.tool(:patch), label: "Patch", keys: "a" },
  Command { id: Shortcut.tool(:eraser), label: "Eraser", keys: "e" },
  Command { id: Shortcut.tool(:move), label: "Move the photo", keys: "m" },
  Command { id: Shortcut.undo, label: "Undo", keys: "mod+z" },
  Command { id: Shortcut.redo, label: "Redo", keys: "mod+shift+z" },
  Command { id: Shortcut.cancel, label: "Drop the stroke you're drawing", keys: "escape" },
  Command { id: Shortcut.print, label: "Print", keys: "mod+p" },
  Command { id: Shortcut.help, label: "How it works", keys: "?" },
]

pub table arrow(key: Str) -> Point? {
  "ArrowLeft"  => Point(-1.0, 0.0)
  "ArrowRight" => Point(1.0, 0.0)
  "ArrowUp"    => Point(0.0, -1.0)
  "ArrowDown"  => Point(0.0, 1.0)
  else         => none
}
