// Asks before a link replaces someone's edits.
import widgets/dialog
import ../state/visits

// dialog.confirm won't do here, since it can take the link's own change of address for a refusal.
pub view LinkQuestion() {
  if not visits.is_link_waiting { return }

  <dialog.AlertDialog aria-label="Open this link?" on.close={visits.keep_edits()}>
    <div class="stack">
      <h2>"Open this link in place of your edits?"</h2>
      <p>
        "You've changed A Friend's Street. To have both, keep your edits, copy a link to them from "
        <b>"Share"</b> ", and then open this link again."
      </p>
      <div class="row">
        <button class="primary" on.click={visits.keep_edits()}>"Keep my edits"</button>
        <button class="end" on.click={visits.replace_edits()}>"Replace my edits"</button>
      </div>
    </div>
  </dialog.AlertDialog>
}
