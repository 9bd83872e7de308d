// The bar that's above every screen.
import icons { Icon }
import router
import time
import widgets/dialog
import widgets/toasts
import widgets/tooltips
import ../store
import ../store/calendar
import ./agreement_editor { AgreementEditor }
import ./book_menu { BookMenu }
import ./words { date }

pub view Layout(children: view()) {
  <div class="shell">
    <header>
      <a class="brand" href="/" aria-label="Pricebook">
        <Icon name={icons.tag}/><span>"Pricebook"</span>
      </a>
      <Sections/>
      <div class="row tools">
        <DayPicker/>
        <button
          class="ghost icon"
          aria-label="Undo"
          data-tip="Undo"
          disabled={not store.can_undo}
          on.click={store.undo_change()}
        >
          <Icon name={icons.undo_2}/>
        </button>
        <button
          class="ghost icon"
          aria-label="Redo"
          data-tip="Redo"
          disabled={not store.can_redo}
          on.click={store.redo_change()}
        >
          <Icon name={icons.redo_2}/>
        </button>
        <BookMenu/>
      </div>
    </header>
    <main>
      if store.is_unreadable {
        <p class="banner" role="alert">
          "Your saved book couldn't be read, so this is the sample. "
          "From the ••• menu you can download it as it is, or restore a backup."
        </p>
      }
      if calendar.day != calendar.today {
        <p class="banner" role="status">
          "You're looking at the book as of {date(calendar.day)}. "
          <button class="link" on.click={calendar.show_day(calendar.today)}>"Back to today"</button>
        </p>
      }
      children()
    </main>
    <AgreementEditor/>
    <dialog.ConfirmDialog/>
    <toasts.ToastList/>
    <tooltips.Tooltips/>
  </div>
}

view Sections() {
  <nav aria-label="Sections">
    <Section href="/" name="customers"><Icon name={icons.users}/>"Customers"</Section>
    <Section href="/products" name="products"><Icon name={icons.list}/>"Price list"</Section>
    <Section href="/agreements" name="agreements">
      <Icon name={icons.handshake}/>"Agreements"
    </Section>
    <Section href="/increase" name="increase"><Icon name={icons.trending_up}/>"Increase"</Section>
    <Section href="/views" name="views"><Icon name={icons.scan_search}/>"Saved views"</Section>
    <Section href="/import" name="import"><Icon name={icons.file_up}/>"Import"</Section>
  </nav>
}

view Section(name: Str, children: view(), ...a) {
  live is_current = (router.segments().first() else "customers") == name

  <a aria-current={if @is_current { "page" }} ...>
    children()
  </a>
}

view DayPicker() {
  <label class="inline">
    <span class="wide-only">"As of"</span>
    <input
      type="date"
      aria-label="As of"
      required
      value={time.Date.from_day_number(calendar.day)}
      on.change={calendar.show_day(value.day_number())}
    />
  </label>
}
