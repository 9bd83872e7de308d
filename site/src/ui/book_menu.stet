// The menu for the book as a whole: backing it up, and replacing it.
import browser
import icons { Icon }
import time { Date }
import uploads
import widgets/dialog
import widgets/menus
import widgets/toasts
import ../rules/backup
import ../rules/book { Book }
import ../rules/sample { sample_book }
import ../store
import ../store/calendar
import ../store/unreadable_book

fn download() {
  name = "pricebook-{Date.from_day_number(calendar.today)}.json"
  Files.download(File([backup.to_text(store.book)], name))
}

fn download_unreadable() {
  Files.download(File([unreadable_book.text() else return], "pricebook-unreadable.json"))
}

action restore(file: File) {
  queue if running

  if await Files.read_text(file) is some(text) and backup.from_text(text) is some(restored) {
    offer_book(restored, "the backup")
  } else {
    toasts.show("That isn't a Pricebook backup, or it breaks the book's rules.", kind: :error)
  }
}

// A book that's waiting for a yes. `dialog.confirm` isn't used, since it can withdraw its question
// when the file field resets itself.
data Offer { book: Book, description: Text }

var offer: Offer? = none

fn offer_book(book: Book, description: Str) { @offer = Offer { book, description } }

fn accept() {
  accepted = @offer.take() else return
  store.change(book => book = copy accepted.book)
}

view Question(description: Str) {
  <dialog.AlertDialog class="confirm" aria-label="Replace this book" on.close={@offer = none}>
    <h2>"Replace this book with {description}?"</h2>
    <p>"You can undo this until the page is reloaded. To be safe, download a backup first."</p>
    <div class="confirm-buttons">
      <button type="button" on.click={@offer = none}>"Cancel"</button>
      <button type="button" class="danger" on.click={accept()}>"Replace"</button>
    </div>
  </dialog.AlertDialog>
}

pub view BookMenu() {
  <menus.Popover
    class="ghost icon"
    aria-label="This book"
    data-tip="This book"
    popup_label="Backups"
  >
    view label() { <Icon name={icons.ellipsis}/> }
    <div class="stack tight backups">
      <p class="muted">"This book is kept only in this browser. It begins as a made-up sample."</p>
      <button on.click={download()}>"Download a backup"</button>
      if unreadable_book.is_kept {
        <button on.click={download_unreadable()}>"Download the unreadable book"</button>
      }
      <uploads.FileButton
        accept=".json"
        multiple={false}
        on.files={for file in value { restore(file) }}
      >
        "Restore a backup"
      </uploads.FileButton>
      <button on.click={offer_book(Book {}, "an empty one")}>"Start an empty book"</button>
      <button on.click={offer_book(sample_book(calendar.today), "the sample")}>
        "Go back to the sample"
      </button>
    </div>
  </menus.Popover>
  if @offer is some(offer) { <Question description={offer.description}/> }
}
