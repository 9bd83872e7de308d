// The dialog that every editor's fields go in.
import router
import widgets/dialog
import ../rules/agreement { AgreementId }
import ../rules/book { Book }
import ../rules/catalog { CustomerId, GroupId, ProductId }
import ../store

// What an editor saves over or deletes.
pub type Subject =
  | agreement(AgreementId)
  | customer(CustomerId)
  | group(GroupId)
  | product(ProductId)

// One that's been deleted doesn't count, since the rules refuse that in their own words.
fn Subject.has_changed(self, before: Book, after: Book) -> Bool {
  match self {
    :agreement(id) => after.agreement(id) is some(now) and before.agreement(id) != now
    :customer(id) => after.customer(id) is some(now) and before.customer(id) != now
    :group(id) => after.group(id) is some(now) and before.group(id) != now
    :product(id) => after.product(id) is some(now) and before.product(id) != now
  }
}

// With no `subject`, it adds something new. A click outside doesn't close it, since that would
// throw away what's been typed.
pub view Editor(
  title: Str,
  problem: Str?,
  subject: Subject?,
  children: view(),
  warning: Str? = none,
  on.save,
  on.delete,
  on.close,
) {
  var has_typed = false
  var opened_on = copy store.book
  live is_stale = subject is some(it) and it.has_changed(@opened_on, store.book)

  task keep_what_was_typed {
    run while @has_typed

    await router.ask_before_leaving("Leave without saving?")
  }

  fn is_current() -> Bool {
    store.catch_up()
    not @is_stale
  }

  <dialog.AlertDialog class="editor" aria-label={title} on.close={on.close()}>
    <h2>{title}</h2>
    <form on.input={@has_typed = true} on.submit={if is_current() { on.save() }}>
      children()
      if not @is_stale and warning is some(text) {
        <p class="alert warning" role="status">{text}</p>
      }
      if @is_stale {
        <p class="alert danger" role="alert">
          "This has changed since you opened it. Cancel, and open it again."
        </p>
      } else if problem is some(message) {
        <p class="alert danger" role="alert">{message}</p>
      }
      <footer>
        if subject is not none {
          <button
            type="button"
            class="ghost danger delete"
            on.click={if is_current() { on.delete() }}
          >
            "Delete"
          </button>
        }
        <button type="button" on.click={on.close()}>"Cancel"</button>
        <button class="primary">"Save"</button>
      </footer>
    </form>
  </dialog.AlertDialog>
}

// Save may be the first that this tab hears of another's promise. Its warning has to be drawn
// before anything is saved.
pub fn is_unseen(warning: Text?, shown: Text?) -> Bool { warning is not none and warning != shown }
