// The dialog in which an agreement is written or changed. Any screen can open it.
import icons { Icon }
import widgets/toasts
import ../rules/agreement { AgreementId, Buyers, Kind }
import ../rules/agreement_form { Form, Gap }
import ../store
import ../store/calendar
import ./agreement_advice { advice_on }
import ./deletion { delete_subject }
import ./editor { Editor, Subject, is_unseen }
import ./pickers { Picker, buyer_choices, goods_choices }
import ./words

// A new agreement has no id.
data Editing { id: AgreementId?, form: Form }

var editing: Editing? = none

pub fn start(buyers: Buyers?) {
  @editing = Editing { id: none, form: Form.blank(buyers, calendar.day) }
}

pub fn open(id: AgreementId) {
  @editing = Editing { id, form: Form.from(store.book.agreement(id) else return) }
}

pub view AgreementEditor() {
  if @editing is some(editing) { <Fields id={editing.id} initial={editing.form}/> }
}

view Fields(id: AgreementId?, initial: Form) {
  var draft = initial
  var has_tried = false
  live advice = advice_on(store.book, id, @draft, calendar.today)

  // Whenever this gives up, the advice says why.
  fn save(shown_breach: Text?) {
    @has_tried = true
    if is_unseen(@advice.breach, shown_breach) { return }
    new = @draft.agreement() catch _ { return }
    store.change(book => {
      // This book may be newer than the one that the advice was about.
      if not book.has_buyers(new.buyers) { fail Gap.buyers }
      if not book.has_goods(new.goods) { fail Gap.goods }
      book.agreements.save(id, new)
    }) catch _ {
      return
    }

    toasts.show("Saved “{new.name}”.")
    @editing = none
  }

  action delete() {
    skip if running

    known = id else return
    if await delete_subject(:agreement(known), initial.name) { @editing = none }
  }

  breach = @advice.breach

  <Editor
    title={if id is none { "New agreement" } else { "Edit agreement" }}
    problem={if @has_tried and @advice.gap is not none { @advice.gap } else { @advice.refusal }}
    warning={breach}
    subject={id.map(known => Subject.agreement(known))}
    on.save={save(breach)}
    on.delete={delete()}
    on.close={@editing = none}
  >
    <label>"Name" <input autofocus value={edit @draft.name}/></label>
    <Kinds chosen={@draft.kind} on.pick={@draft.set_kind(value)}/>
    <div class="pair">
      <Picker
        label="Who it's for"
        placeholder="A customer, a group or everyone"
        choices={buyer_choices(store.book)}
        chosen={edit @draft.buyers}
      />
      <Picker
        label="What it's on"
        placeholder="A product, a category or all"
        choices={goods_choices(store.book)}
        chosen={edit @draft.goods}
      />
      <label>"First day" <input type="date" value={edit @draft.first}/></label>
      <label>
        if @draft.kind == :promise { "Promised through" } else { "Last day, if any" }
        <input type="date" value={edit @draft.last}/>
      </label>
    </div>
    if @draft.is_ended_by_increase() {
      <small class="muted">"An increase set this last day, so it promises nothing."</small>
    }
    <Tiers draft={edit @draft}/>
    if @advice.takeover is some(text) { <p>"{text} Saving this one doesn't change that one."</p> }
    for warning in @advice.warnings { <p class="alert warning" role="status">{warning}</p> }
  </Editor>
}

table meaning(kind: Kind) -> Str {
  :discount => "A percentage off the list price, so it rises when that does."
  :net      => "A set amount for one product. A bulk increase can raise it, unless you give it a last day."
  :promise  => "A set amount for one product, through a last day. No bulk increase can change it."
}

view Kinds(chosen: Kind, on.pick: Kind) {
  <div class="stack tight">
    <div class="segmented" role="group" aria-label="Kind of agreement">
      for kind in Kind.all {
        <button type="button" aria-pressed={kind == chosen} on.click={on.pick(kind)}>
          {kind.label}
        </button>
      }
    </div>
    <small class="muted">{meaning(chosen)}</small>
  </div>
}

view Tiers(edit draft: Form) {
  live unit = if @draft.kind == :discount { "Percent off" } else { "Price each" }

  <div class="tiers">
    <span>"From quantity"</span>
    <span>{@unit}</span>
    <span></span>
    for at, row in @draft.tiers {
      <input
        inputmode="numeric"
        aria-label="From quantity, row {at + 1}"
        value={edit @draft.tiers[at].quantity}
      />
      <input
        inputmode="decimal"
        aria-label="{@unit}, row {at + 1}"
        value={edit @draft.tiers[at].amount}
      />
      <button
        type="button"
        class="ghost icon"
        aria-label="Remove row {at + 1}"
        disabled={@draft.tiers.size == 1}
        on.click={@draft.tiers.retain(other => other.id != row.id)}
      >
        <Icon name={icons.x}/>
      </button>
    }
    <button type="button" class="link" on.click={@draft.add_tier()}>"Add a quantity break"</button>
  </div>
}
