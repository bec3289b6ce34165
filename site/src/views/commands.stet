// The keyboard's shortcuts.
import widgets/shortcuts { Command }
import ../rules/deck { Letter }
import ../state/desk
import ../state/outing

pub type Action = play_or_pause | step | skip_to_end | undo | redo | pick(Letter)

const fixed: List<Command<Action>> = [
  Command { id: :play_or_pause, label: "Let it hop, or pause", keys: "h" },
  Command { id: :step, label: "One hop", keys: "o" },
  Command { id: :skip_to_end, label: "Skip to the end", keys: "s" },
  Command { id: :undo, label: "Undo", keys: "mod+z" },
  Command { id: :redo, label: "Redo", keys: "mod+shift+z" },
]

// Only a card that's in the deck has a key.
pub live all = fixed + desk.deck.letters().map(pick_command)

fn pick_command(letter: Letter) -> Command<Action> {
  Command { id: :pick(letter), label: "Play {letter.label}", keys: letter.name }
}

var listener = shortcuts.Listener()

pub fn press(event: KeyEvent) {
  pressed = @listener.press(event, @all) else return
  match pressed {
    :play_or_pause => if not event.repeat { outing.play_or_pause() }
    :step => outing.step()
    :skip_to_end => outing.skip_to_end()
    :undo => desk.undo()
    :redo => desk.redo()
    :pick(letter) => outing.pick(letter)
  }
}
