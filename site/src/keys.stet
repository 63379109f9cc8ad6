// Playing from the keyboard.
import widgets/shortcuts { Command }
import ./look_back
import ./play
import ./playback

pub type Key =
  | next
  | previous
  | over
  | under
  | lock
  | let_go
  | hint
  | take_back
  | skip
  | next_turn
  | previous_turn
  | stop_looking

pub const commands: List<Command<Key>> = [
  Command { id: Key.next, label: "Next crossing", keys: "right" },
  Command { id: Key.previous, label: "Previous crossing", keys: "left" },
  Command { id: Key.over, label: "Over", keys: "o" },
  Command { id: Key.under, label: "Under", keys: "u" },
  Command { id: Key.lock, label: "Lock or unlock", keys: "l" },
  Command { id: Key.let_go, label: "Let go of the crossing", keys: "escape" },
  Command { id: Key.hint, label: "Hint", keys: "h" },
  Command { id: Key.take_back, label: "Take back", keys: "z" },
  Command { id: Key.skip, label: "Skip to the verdict", keys: "s" },
]

pub const look_back_commands: List<Command<Key>> = [
  Command { id: Key.next_turn, label: "Next turn", keys: "right" },
  Command { id: Key.previous_turn, label: "Previous turn", keys: "left" },
  Command { id: Key.stop_looking, label: "Back to the verdict", keys: "escape" },
]

// While the film is showing, the arrows are left to its slider.
pub live available = if look_back.is_open {
  look_back_commands
} else {
  commands.filter(command => (command.id == :skip) == play.game.is_over())
}

pub fn run(key: Key) {
  match key {
    :next => play.select_neighbor(1)
    :previous => play.select_neighbor(-1)
    :over => play.decide(:over)
    :under => play.decide(:under)
    :lock => play.toggle_lock()
    :let_go => play.let_go()
    :hint => play.ask_for_hint()
    :take_back => play.take_back()
    :skip => playback.jump_to(playback.length)
    :next_turn => look_back.pick(look_back.picked + 1)
    :previous_turn => look_back.pick(look_back.picked - 1)
    :stop_looking => look_back.close()
  }
}
