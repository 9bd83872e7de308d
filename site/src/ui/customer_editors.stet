// The dialogs that add, change and delete customers and their groups.
import router
import ../rules/breaches
import ../rules/catalog { Customer, Group, GroupId }
import ../rules/edits
import ../store
import ../store/calendar
import ./deletion { delete_subject }
import ./editor { Editor, Subject, is_unseen }
import ./words { by_name }

fn warning_on_move(customer: Customer, group: GroupId?) -> Text? {
  var trial = copy store.book
  for edit one in trial.customers {
    if one.id == customer.id { one.group = group }
  }

  words.breach_warning(store.book, try breaches.find(store.book, trial, calendar.today))
}

pub view CustomerEditor(customer: Customer?, on.close) {
  var name = customer?.name else ""
  var group: Int? = customer?.group.map(id => Int(id))
  var problem: Text? = none
  live warning = warning_on_move(try customer, @group.map(id => GroupId(id)))

  fn save(shown_warning: Text?) {
    if is_unseen(@warning, shown_warning) { return }
    (typed, group_id) = (copy @name, @group.map(id => GroupId(id)))
    store.change(
      book => edits.save_customer(edit book, customer?.id, typed, group_id)
    ) catch refusal {
      @problem = refusal.message
      return
    }

    if customer is none and store.book.customers.last() is some(added) {
      router.push("/customers/{Int(added.id)}")
    }

    on.close()
  }

  action delete(known: Customer) {
    skip if running

    if await delete_subject(:customer(known.id), known.name) { router.push("/") }
  }

  shown = @warning

  <Editor
    title={if customer is none { "New customer" } else { "Edit customer" }}
    problem={@problem}
    warning={shown}
    subject={customer.map(known => Subject.customer(known.id))}
    on.save={save(shown)}
    on.delete={delete(customer else return)}
    on.close={on.close()}
  >
    <label>"Name" <input autofocus value={edit @name}/></label>
    <label>
      "Group"
      <select value={edit @group}>
        <option value="">"No group"</option>
        for one in by_name(store.book.groups, it => it.name) {
          <option value={Int(one.id)}>{one.name}</option>
        }
      </select>
    </label>
  </Editor>
}

pub view GroupEditor(group: Group?, on.close) {
  var name = group?.name else ""
  var problem: Text? = none

  fn save() {
    typed = copy @name
    store.change(book => edits.save_group(edit book, group?.id, typed)) catch refusal {
      @problem = refusal.message
      return
    }

    on.close()
  }

  action delete(known: Group) {
    skip if running

    _ = await delete_subject(:group(known.id), known.name)
  }

  <Editor
    title={if group is none { "New group" } else { "Edit group" }}
    problem={@problem}
    subject={group.map(known => Subject.group(known.id))}
    on.save={save()}
    on.delete={delete(group else return)}
    on.close={on.close()}
  >
    <label>"Name" <input autofocus value={edit @name}/></label>
  </Editor>
}
