// How the game shows a toast.
import widgets/toasts

pub view Notices() {
  <toasts.ToastList class="notices"/>
}

// Waits until the toast has gone, and returns true if its button was pressed. The toast is
// withdrawn if the caller is stopped. Stet only waits for or withdraws a toast that has a button,
// so one with nothing to press gets a blank button, which notices.css hides.
pub fn show(text: Str, kind: toasts.Kind, duration: Duration, button: Str? = none) -> Bool {
  await toasts.show_with_button(text, button else "", kind: kind, duration: duration)
}

// This is about the device and not the day, so it may outlast one. Only one shows at a time.
pub action report_failed_save() {
  skip if running

  _ = await show("Your changes couldn't be saved on this device.", :error, 10s)
}
