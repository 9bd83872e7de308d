// The dialog that renames a category, or merges it into another.
import widgets/dialog
import widgets/toasts
import ../rules/book { Book }
import ../rules/renaming { Plan, Refusal }
import ../store
import ./agreement_words { overlap_in_merge }
import ./editor { Editor }
import ./pickers { Choice, Picker }

pub view CategoryEditor(on.close) {
  var category: Text? = none
  var name = ""
  var problem: Text? = none
  live choices =
    store.book.categories().map(known => Choice { value: copy known, label: copy known })

  action save() {
    skip if running

    from = copy @category else {
      @problem = "Pick a category from the list."
      return
    }

    plan = Plan(store.book, from, @name) catch refusal {
      @problem = refusal_text(store.book, refusal)
      return
    }

    @problem = none
    if plan.rename.to == from { return on.close() }
    if plan.rename.is_merge and not await may_merge(plan) { return }
    store.change(book => plan.save(edit book), rename: plan.rename) catch _ {
      @problem = "The book changed in another tab, so nothing was renamed."
      return
    }

    toasts.show("“{from}” is now “{plan.rename.to}”.")
    await on.close()
  }

  <Editor
    title="Rename a category"
    problem={@problem}
    subject={none}
    on.save={save()}
    on.close={on.close()}
  >
    <div class="pair">
      <Picker
        label="Category to rename"
        placeholder="Pick a category"
        choices={@choices}
        chosen={edit @category}
      />
      <label>"New name" <input value={edit @name}/></label>
    </div>
    <small class="muted">
      "Its products and agreements take the new name. Another category's name makes the two one."
    </small>
  </Editor>
}

fn may_merge(plan: Plan) -> Bool {
  (from, to) = (plan.rename.from, plan.rename.to)
  products = plan.moved_products().with_noun("product", "products")
  agreements = match plan.moved_agreements() {
    0 => "no agreements"
    count => count.with_noun("agreement", "agreements")
  }

  await dialog.confirm(
    "Merge “{from}” into “{to}”?",
    detail: "This moves {products} and {agreements} from “{from}” to “{to}”. "
      + "The agreements on either will cover the products of both, so prices may change.",
    accept: "Merge",
  )
}

fn refusal_text(book: Book, refusal: Refusal) -> Text {
  match refusal {
    :unnamed => "Give it a name."
    :gone => "That category is no longer in the book."
    :clash(moving, staying) =>
      "{overlap_in_merge(book, moving, staying)} Change the dates of one of them, or delete it."
  }
}
