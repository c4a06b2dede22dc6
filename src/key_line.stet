// The line of keys at the bottom of the screen. A key is listed by the call that listens for it, so
// the line can't offer one that doesn't work.
import extra/term_ui as ui
import extra/tui { Key }
import ./palette

data Hint { keys: Text, help: Text }

pub type KeyLine { has_character_keys: Bool, hints: List<Hint> = [] }

// Where she may type any character, none of them is a key, and none is listed.
pub fn KeyLine.new(has_character_keys: Bool = true) -> KeyLine { KeyLine { has_character_keys } }

// A key that has no `help` is never listed. One that isn't listed still works.
pub fn KeyLine.is_pressed(edit self, key: Key, help: Str = "", is_listed: Bool = true) -> Bool {
  if key is :char(_) and not @has_character_keys { return false }
  if is_listed and not help.is_empty() { @list(key, help) }
  ui.is_pressed(key)
}

// Other modules need this only for a key that a widget takes. Neighbors with the same help share
// it, as in "↑↓ wedge".
pub fn KeyLine.list(edit self, key: Key, help: Str) {
  if edit @hints.last() is some(hint) and hint.help == help { return hint.keys.add(name(key)) }
  @hints.push(Hint { keys: name(key), help })
}

// `gap` is the spaces between one key's help and the next key.
pub fn KeyLine.show(self, gap: Size = 2) {
  runs = @hints.flat_map(hint => [
    tui.Run { text: " {hint.keys}", style: palette.heading },
    tui.Run { text: " {hint.help}{" ".repeat(gap - 1)}", style: palette.muted },
  ])
  ui.styled_text(runs, wraps: false)
}

fn name(key: Key) -> Text {
  match key {
    :char(char) => "{char}"
    :enter => "Enter"
    :escape => "Esc"
    :up => "↑"
    :down => "↓"
    :left => "←"
    :right => "→"
    else => panic("no other key is listed")
  }
}
