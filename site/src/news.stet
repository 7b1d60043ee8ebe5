// Toasts about the day that's open, which go when it does.
import widgets/toasts
import ./notices
import ./picking

// If it's `about` a group, the toast has a button that leads to that bus.
pub action announce(text: Text, kind: toasts.Kind, duration: Duration, about: Size? = none) {
  overlap if running

  button = about.map(group => "Show bus {group + 1}")
  is_pressed = await notices.show(text, kind, duration, button: button)
  if is_pressed and about is some(group) { picking.show(group) }
}

pub fn withdraw() { announce.stop() }
