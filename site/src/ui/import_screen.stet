// The screen on which a spreadsheet's file is downloaded, previewed and imported.
import browser
import icons { Icon }
import time { Date }
import uploads
import widgets/toasts
import ../rules/book { Book }
import ../rules/days { Day }
import ../rules/importing/download { file_of }
import ../rules/importing/plan { Plan }
import ../rules/importing/sheet { FileKind }
import ../store
import ../store/calendar
import ./import_preview { ImportPreview }
import ./import_words { why_unreadable }
import ./layout { Layout }

// The preview is of `book`, and not of the saved one, so that another tab can't change it between
// its being read and a press of the button.
data Upload { name: Text, bytes: List<u8>, book: Book }

type Preview = ready(Plan) | refused(Text)

fn Upload.preview(self, kind: FileKind, start: Day?) -> Preview {
  day = start else return :refused("Choose the day on which the amounts start.")
  Preview.ready(Plan(@book, kind, @bytes, day)) catch problem {
    :refused(why_unreadable(kind, problem))
  }
}

fn download_file(kind: FileKind) {
  store.catch_up()
  name = "{kind.name}-{Date.from_day_number(calendar.day)}.csv"
  Files.download(File([file_of(store.book, kind, calendar.day)], name))
}

table hint(kind: FileKind) -> Str {
  :products   => "A new product needs all four. For a known one, a blank cell or a missing column changes nothing."
  :customers  => "An unknown group is created, and a blank one means no group."
  :agreements => "Kind is Discount, Net price or Promise. Each quantity break has its own row. Leave Customer and Group blank for everyone, and Product and Category for all products."
}

view ImportScreen() at "/import" in Layout {
  var kind = FileKind.products
  var start: Date? = Date.from_day_number(calendar.day)
  var has_chosen_start = false
  var upload: Upload? = none
  live start_day: Day? = if @kind == :products { @start?.day_number() } else { calendar.day }
  live preview = @upload?.preview(@kind, @start_day)

  task follow_the_as_of_day {
    run while not @has_chosen_start
    restart on calendar.day

    @start = Date.from_day_number(calendar.day)
  }

  action open(file: File) {
    restart if running

    @upload = none
    bytes = await Files.read_bytes(file)
      else return toasts.show("That file couldn't be read. Choose it again.", kind: :error)
    store.catch_up()
    @upload = Upload { name: Files.name(file), bytes, book: store.book }
  }

  fn preview_again() {
    latest = copy store.book
    if edit @upload is some(upload) { upload.book = latest }
  }

  fn save(shown: Plan) {
    store.change(book => shown.save(edit book)) catch refusal {
      toasts.show(refusal.message, kind: :warning)
      return preview_again()
    }

    toasts.show("The {shown.kind.name} have been imported.", kind: :success)
    @upload = none
  }

  <title>"Import · Pricebook"</title>
  <div class="screen importing">
    <hgroup>
      <h1>"Import from a spreadsheet"</h1>
      <p>
        "Save it as UTF-8 CSV. Nothing changes until you've seen the preview, and one Undo takes it all back."
      </p>
    </hgroup>
    <div class="row">
      <label class="inline">
        "Kind of file"
        <select value={edit @kind}>
          for one in FileKind.all { <option value={one.name}>{one.label}</option> }
        </select>
      </label>
      <button class="ghost" on.click={download_file(@kind)}>
        <Icon name={icons.download}/>"Download the book's {@kind.name}"
      </button>
    </div>
    <p class="muted">
      "Row 1 names the columns: "
      <strong>{@kind.columns.map(column => column.heading).join(", ")}</strong>
      ". {hint(@kind)}"
    </p>
    <div class="row">
      <uploads.FileButton
        accept=".csv"
        multiple={false}
        on.files={for file in value { open(file) }}
      >
        "Choose a file"
      </uploads.FileButton>
      if @kind == :products {
        <label class="inline">
          "Amounts start"
          <input type="date" value={edit @start} on.input={@has_chosen_start = true}/>
        </label>
      }
    </div>
    if @upload is some(upload) { <h2>"Preview of {upload.name}"</h2> }
    match @preview {
      some(:ready(plan)) => <ImportPreview plan={plan} today={calendar.today}>
        <Verdict plan={plan} on.save={save(plan)} on.refresh={preview_again()}/>
      </ImportPreview>
      some(:refused(message)) => <p class="alert danger" role="alert">{message}</p>
      none => <p class="empty">"Choose a file to see what it would change."</p>
    }
  </div>
}

view Verdict(plan: Plan, on.save, on.refresh) {
  if plan.before != store.book {
    <p class="alert warning" role="status">
      "The book has changed since this preview. "
      <button class="link" on.click={on.refresh()}>"Preview again"</button>
    </p>
  }
  if not plan.bad_rows.is_empty() {
    <p class="alert danger" role="alert">
      "This file can't be imported. Mend its errors, and choose it again."
    </p>
  } else if plan.changes_nothing() {
    <p class="alert" role="status">"This file changes nothing."</p>
  }
  <div class="row">
    <button
      class="primary"
      disabled={not plan.bad_rows.is_empty() or plan.changes_nothing()}
      on.click={on.save()}
    >
      "Import this file"
    </button>
  </div>
}
