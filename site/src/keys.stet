// The keyboard's shortcuts.
import widgets/shortcuts { Command }
import ./clock
import ./map/pointing
import ./picking
import ./playing
import ./screen

pub type Action =
  | toggle_clock
  | next_bus
  | previous_bus
  | hold
  | take_back
  | let_go
  | toggle_overlay
  | help

// If this were a constant, proving app.stet's claims would take a proof that each key is valid.
pub live commands: List<Command<Action>> = [
  Command { id: Action.toggle_clock, label: "Play or pause", keys: "space" },
  Command { id: Action.next_bus, label: "Next bus", keys: "n" },
  Command { id: Action.previous_bus, label: "Previous bus", keys: "b" },
  Command { id: Action.hold, label: "Hold a space for the bus", keys: "h" },
  Command { id: Action.take_back, label: "Take back the bus's last order", keys: "u" },
  Command { id: Action.let_go, label: "Let go of the bus", keys: "escape" },
  Command { id: Action.toggle_overlay, label: "Forecast or sky now", keys: "s" },
  Command { id: Action.help, label: "How to play", keys: "?" },
]

var listener = shortcuts.Listener()

pub fn press(event: KeyEvent) {
  action = @listener.press(event, @commands) else return

  // A bus that's in the hand is put back first, since the key may pick a different one.
  pointing.drop_drag()
  match action {
    :toggle_clock => clock.toggle()
    :next_bus => picking.show_next(1)
    :previous_bus => picking.show_next(-1)
    :hold => if picking.picked is some(group) { playing.call(group) }
    :take_back => if picking.picked is some(group) { playing.take_back(group) }
    :let_go => picking.pick(none)
    :toggle_overlay =>
      screen.set_overlay(if screen.overlay == :forecast { :live_sky } else { :forecast })
    :help => screen.show_help(true)
  }
}
