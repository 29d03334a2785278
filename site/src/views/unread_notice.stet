import ../state/drill
import ../state/screens

// This takes its own place on the page, since a toast would lie over the keys.
pub view UnreadNotice() {
  if not drill.warns_of_unread_progress { return }

  <div class="alert warning" role="alert">
    <p>"Your saved progress couldn't be read, so the page is starting afresh."</p>
    <button
      class="small"
      on.click={
        drill.dismiss_warning()
        screens.focus_desk()
      }
    >
      "Dismiss"
    </button>
  </div>
}
