// The frame that each form is drawn in.
import widgets/dialog

// It's an AlertDialog so that a stray click outside doesn't throw away a half-filled form.
pub view FormDialog(
  title: Str,
  problem: Text?,
  children: view(),
  other_buttons: view(),
  on.save,
  on.close,
) {
  <dialog.AlertDialog class="editor" aria-label={title} on.close={on.close()}>
    <form on.submit={on.save()}>
      <h2>{title}</h2>
      children()
      if problem is some(message) { <p class="alert danger" role="alert">{message}</p> }
      <footer>
        other_buttons()
        <button type="button" on.click={on.close()}>"Cancel"</button>
        <button class="primary">"Save"</button>
      </footer>
    </form>
  </dialog.AlertDialog>
}
