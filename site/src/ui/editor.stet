// The dialog that every editor's fields go in.
import widgets/dialog

// A click outside doesn't close it, since that would throw away what's been typed.
pub view Editor(
  title: Str,
  problem: Str?,
  can_delete: Bool = false,
  children: view(),
  on.save,
  on.delete,
  on.close,
) {
  <dialog.AlertDialog class="editor" aria-label={title} on.close={on.close()}>
    <h2>{title}</h2>
    <form on.submit={on.save()}>
      children()
      if problem is some(message) { <p class="alert danger" role="alert">{message}</p> }
      <footer>
        if can_delete {
          <button type="button" class="ghost danger delete" on.click={on.delete()}>"Delete"</button>
        }
        <button type="button" on.click={on.close()}>"Cancel"</button>
        <button class="primary">"Save"</button>
      </footer>
    </form>
  </dialog.AlertDialog>
}

// A deletion can be undone, so this only asks if agreements would go along with it.
pub fn may_delete(name: Text, agreements: Int) -> Bool {
  if agreements == 0 { return true }
  detail = "This also deletes {agreements.with_noun("agreement", "agreements")}."
  await dialog.confirm("Delete {name}?", detail: detail, accept: "Delete all", is_destructive: true)
}
