// The toast that says that the browser wouldn't save a made puzzle.
import widgets/toasts { ToastList }
import ./shelf

// Once it's dismissed, it comes back with the next save that fails.
pub view SaveWarning() {
  task follow_shelf {
    restart on shelf.failed_saves

    if shelf.failed_saves == 0 { warn.stop() } else { warn() }
  }

  action warn() {
    skip if running

    words = "Your changes couldn't be saved on this device."
    _ = await toasts.show_with_button(words, "OK", kind: :error, duration: 0s)
  }

  // Work is at risk, so a screen reader should break in with this. The list is drawn even when it's
  // empty, and shouldn't pass for an alert then.
  <ToastList role={if warn.running { "alert" } else { "region" }}/>
}
