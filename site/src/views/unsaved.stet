// The warning that this tab has tickets that couldn't be saved.
import widgets/toasts
import ../outbox
import ../words/interview_words

pub view UnsavedWarning() {
  if not outbox.unsaved.is_empty() {
    <div class="alert danger unsaved" role="alert">
      <p>
        "The latest tickets aren't saved: {interview_words.listed(outbox.unsaved.map(it => "No. {it}"))}. "
        if outbox.would_reload_lose_tickets { "Reloading or closing" } else { "Closing" }
        " this tab loses a ticket that couldn't be saved, so print it. Remove some old tickets to "
        "make room. If you do that in another tab, come back and choose Save now."
      </p>
      <button on.click={save_now()}>"Save now"</button>
    </div>
  }
}

fn save_now() {
  outbox.retry()
  if outbox.unsaved.is_empty() { return }

  // A tab that's older than the page's latest version may not save until it's reloaded.
  or_else = if outbox.would_reload_lose_tickets { "" } else { ", or reload and try again" }
  toasts.show("That didn't work. Make more room{or_else}.")
}
