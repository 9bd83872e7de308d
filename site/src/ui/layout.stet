// The bar that's above every screen.
import icons { Icon }
import router
import time
import widgets/dialog
import widgets/toasts
import widgets/tooltips
import ../store
import ./agreement_editor { AgreementEditor }
import ./words { date }

pub view Layout(children: view()) {
  live section = router.segments().first() else "customers"

  <div class="shell">
    <header>
      <a class="brand" href="/"><Icon name={icons.tag}/>"Pricebook"</a>
      <nav aria-label="Sections">
        <a href="/" aria-current={if @section == "customers" { "page" }}>
          <Icon name={icons.users}/>"Customers"
        </a>
        <a href="/agreements" aria-current={if @section == "agreements" { "page" }}>
          <Icon name={icons.handshake}/>"Agreements"
        </a>
        <a href="/increase" aria-current={if @section == "increase" { "page" }}>
          <Icon name={icons.trending_up}/>"Increase"
        </a>
        <a href="/views" aria-current={if @section == "views" { "page" }}>
          <Icon name={icons.scan_search}/>"Saved views"
        </a>
      </nav>
      <div class="row tools">
        <DayPicker/>
        <button
          class="ghost icon"
          aria-label="Undo"
          data-tip="Undo"
          disabled={not store.can_undo}
          on.click={store.undo_change()}
        >
          <Icon name={icons.undo_2}/>
        </button>
        <button
          class="ghost icon"
          aria-label="Redo"
          data-tip="Redo"
          disabled={not store.can_redo}
          on.click={store.redo_change()}
        >
          <Icon name={icons.redo_2}/>
        </button>
      </div>
    </header>
    <main>
      if store.day != store.today {
        <p class="other-day" role="status">
          "You're looking at the book as of {date(store.day)}. "
          <button class="link" on.click={store.show_day(store.today)}>"Back to today"</button>
        </p>
      }
      children()
    </main>
    <AgreementEditor/>
    <dialog.ConfirmDialog/>
    <toasts.ToastList/>
    <tooltips.Tooltips/>
  </div>
}

view DayPicker() {
  <label class="inline">
    <span class="wide-only">"As of"</span>
    <input
      type="date"
      aria-label="As of"
      required
      value={time.Date.from_day_number(store.day)}
      on.change={store.show_day(value.day_number())}
    />
  </label>
}
