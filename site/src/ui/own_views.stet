// The views that people save for themselves.
import icons { Icon }
import ../rules/edits
import ../rules/saved_view { SavedView }
import ../store
import ./editor { Editor }

// `current` is what's on the screen, which has no name yet.
pub view OwnViews(current: SavedView) {
  <section>
    <h2>"Your views"</h2>
    for one in store.book.views {
      <div class="row own-view">
        <a
          href="/views?show={one.show.name}&search={one.search}&filter={one.filter}&sort={one.sort}"
          aria-current={if is_same(one, current) { "page" }}
        >
          {one.name}
        </a>
        <button
          class="ghost icon small"
          aria-label="Delete {one.name}"
          on.click={store.change(book => book.views.retain(other => other != one))}
        >
          <Icon name={icons.x}/>
        </button>
      </div>
    }
    if store.book.views.is_empty() {
      <small>"Search, filter or sort a view, and save it here."</small>
    }
  </section>
}

fn is_same(a: SavedView, b: SavedView) -> Bool { SavedView { ..a, name: b.name } == b }

pub view SaveButton(current: SavedView) {
  var is_naming = false
  var name = ""
  var problem: Text? = none

  fn save() {
    new = SavedView { ..current, name: @name }
    store.change(book => edits.save_view(edit book, new)) catch refusal {
      @problem = refusal.message
      return
    }

    @is_naming = false
  }

  <button on.click={(@is_naming, @name, @problem) = (true, "", none)}>
    <Icon name={icons.bookmark}/>"Save this view"
  </button>
  if @is_naming {
    <Editor
      title="Name this view"
      problem={@problem}
      subject={none}
      on.save={save()}
      on.close={@is_naming = false}
    >
      <label>"Name" <input autofocus value={edit @name}/></label>
    </Editor>
  }
}
