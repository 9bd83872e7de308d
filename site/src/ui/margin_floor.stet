import ../rules/money { Rate }
import ../store

// The field for the margin under which a price counts as thin. It's saved with the book.
pub view MarginFloor() {
  fn save(floor: Rate) { store.change(book => book.margin_floor = floor) }

  <label>
    "Margin floor, in %"
    <input inputmode="decimal" value={store.book.margin_floor} on.change={save(value)}/>
  </label>
}
