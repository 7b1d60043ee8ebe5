// The toasts that the game shows.
import widgets/toasts
import ./game

// Stet can only withdraw a toast that has a button, and only then does it say when one has gone. So
// a toast with nothing to press has this blank button, which notices.css hides.
const no_button = ""

pub view Notices() {
  <toasts.ToastList class="notices"/>
}

// Shows news of the day that's open. If it's `about` a group, its button leads to that bus.
pub action announce(text: Text, kind: toasts.Kind, duration: Duration, about: Size? = none) {
  overlap if running

  button = if about is some(group) { "Show bus {group + 1}" } else { no_button }
  is_pressed = await toasts.show_with_button(text, button, kind: kind, duration: duration)
  if is_pressed and about is some(group) { game.show(group) }
}

pub fn withdraw_news() { announce.stop() }

// This is about the device and not the day, so it may outlast one. Only one shows at a time.
pub action report_failed_save() {
  skip if running

  text = "Your changes couldn't be saved on this device."
  _ = await toasts.show_with_button(text, no_button, kind: :error)
}
