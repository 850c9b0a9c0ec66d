// The warning that this tab has tickets that couldn't be saved.
import widgets/toasts
import ../outbox
import ../words/saving_words { retry_has_failed, what_is_unsaved }

pub view UnsavedWarning() {
  if not outbox.unsaved.is_empty() {
    <div class="alert danger unsaved" role="alert">
      <p>{what_is_unsaved(outbox.unsaved, outbox.would_reload_lose_tickets)}</p>
      <button on.click={save_now()}>"Save now"</button>
    </div>
  }
}

fn save_now() {
  outbox.retry()
  if not outbox.unsaved.is_empty() {
    toasts.show(retry_has_failed(outbox.would_reload_lose_tickets))
  }
}
