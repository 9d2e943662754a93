// The keyboard's shortcuts.
import unicode
import widgets/shortcuts { Command }
import ./editing
import ./hints
import ./moves { Move }
import ./session
import ./stepping
import ./words

pub type Order =
  | play(Move)
  | delete
  | undo
  | restart
  | hint
  | show_why
  | toggle_rhythm
  | back
  | forward
  | home
  | end

const chamber_keys: List<shortcuts.Keys> = ["a", "b", "c", "d", "e"]

var listener = shortcuts.Listener()

pub live commands = moves.choices(session.start).map(move => command_for(move)) + [
  Command { id: Order.delete, label: "Delete", keys: "backspace" },
  Command { id: Order.undo, label: "Undo", keys: "z" },
  Command { id: Order.restart, label: "Restart", keys: "r" },
  Command { id: Order.hint, label: "Hint", keys: "h" },
  Command { id: Order.show_why, label: "Show why", keys: "w" },
  Command { id: Order.toggle_rhythm, label: "Stop or beat the rhythm", keys: "s" },
  Command { id: Order.back, label: "Back a beat", keys: "left" },
  Command { id: Order.forward, label: "Forward a beat", keys: "right" },
  Command { id: Order.home, label: "Start of round 1", keys: "home" },
  Command { id: Order.end, label: "End of round 1", keys: "end" },
]

fn command_for(move: Move) -> Command<Order> {
  match move {
    :squeeze(chamber) => Command {
      id: :play(move),
      label: "Squeeze {words.letter(chamber)}",
      keys: chamber_keys[chamber],
    }
    :snap(_) => Command { id: :play(move), label: "Snap the latch", keys: "l" }
  }
}

// A key that types a letter outside A to Z acts as the same key does on a US keyboard. `code` is
// the browser's name for the key itself, such as "KeyA".
fn acts_as(typed: Str, code: Str) -> Text {
  us_letter = code.strip_prefix("Key") else return typed
  is_foreign = typed.chars.all(is_letter) and typed.bytes.any(byte => byte > 127)
  if is_foreign { us_letter.lower_ascii() } else { typed }
}

// Scripts such as Hindi's write many of their letters as marks.
fn is_letter(character: Char) -> Bool {
  unicode.is_letter(character) or unicode.mark_category(character) is not none
}

pub fn press(event: KeyEvent) {
  key = acts_as(event.key, event.code)
  order = @listener.press(KeyEvent { ..event, key }, @commands) else return

  // A key that's held down acts once, apart from Undo's.
  if event.repeat and order != :undo { return }
  match order {
    :play(move) => editing.play(move)
    :delete => editing.delete()
    :undo => editing.undo(is_repeat: event.repeat)
    :restart => editing.restart()
    :hint => hints.ask_for_hint()
    :show_why => hints.show_why()
    :toggle_rhythm => stepping.toggle_rhythm()
    :back => stepping.step_back()
    :forward => stepping.step_forward()
    :home => stepping.go_to_start()
    :end => stepping.go_to_end()
  }
}
