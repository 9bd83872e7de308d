// The field for the size of the order that's being priced.
import ../rules/money { Quantity }

// `settled` is the last good quantity that was entered, and not one such as 2 on the way to 2.5.
pub type QuantityEntry { typed: Text, settled: Quantity }

pub fn QuantityEntry.new(quantity: Quantity) -> QuantityEntry {
  QuantityEntry { typed: "{quantity}", settled: quantity }
}

fn QuantityEntry.reading(self) -> Quantity? { Quantity.of(try @typed.to_int()) }

pub fn QuantityEntry.value(self) -> Quantity { @reading() else @settled }

pub view QuantityField(name: Str, edit entry: QuantityEntry) {
  <div class="quantity end">
    <label class="inline">
      "Quantity"
      <input
        class="short"
        type="number"
        min="1"
        aria-label={name}
        aria-invalid={@entry.reading() is none}
        value={edit @entry.typed}
        on.change={@entry.settled = @entry.value()}
      />
    </label>
    if @entry.reading() is none {
      <small role="alert">
        "Enter a whole number from 1 to 1,000,000. "
        "These prices are for {@entry.settled.with_commas()}."
      </small>
    }
  </div>
}
