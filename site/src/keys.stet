// The keyboard's shortcuts.
import widgets/shortcuts { Command }
import ./clock
import ./game
import ./map/pointing

pub type Action =
  | toggle_clock
  | next_bus
  | previous_bus
  | hold
  | take_back
  | let_go
  | toggle_overlay
  | help

// If this were a constant, proving app.stet's claims would take a proof that each key is valid.
pub live commands: List<Command<Action>> = [
  Command { id: Action.toggle_clock, label: "Play or pause", keys: "space" },
  Command { id: Action.next_bus, label: "Next bus", keys: "n" },
  Command { id: Action.previous_bus, label: "Previous bus", keys: "b" },
  Command { id: Action.hold, label: "Hold a space for the bus", keys: "h" },
  Command { id: Action.take_back, label: "Take back the bus's last order", keys: "u" },
  Command { id: Action.let_go, label: "Let go of the bus", keys: "escape" },
  Command { id: Action.toggle_overlay, label: "Forecast or sky now", keys: "s" },
  Command { id: Action.help, label: "How to play", keys: "?" },
]

var listener = shortcuts.Listener()

pub fn press(event: KeyEvent) {
  action = @listener.press(event, @commands) else return

  // A bus that's in the hand is put back first, since the key may pick a different one.
  pointing.drop_drag()
  match action {
    :toggle_clock => clock.toggle()
    :next_bus => game.show_next(1)
    :previous_bus => game.show_next(-1)
    :hold => if game.selected is some(group) { game.call(group) }
    :take_back => if game.selected is some(group) { game.take_back(group) }
    :let_go => game.select(none)
    :toggle_overlay =>
      game.set_overlay(if game.overlay == :forecast { :live_sky } else { :forecast })
    :help => game.show_help(true)
  }
}
