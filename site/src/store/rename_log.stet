// The categories that were renamed in this tab, and the picks that follow them.
import ../rules/agreement { Goods }
import ../rules/renaming { Rename }

// Those that were made and haven't been undone, in order.
pub var renames = List<Rename>()
var stored_renames = List<Rename>()  // As of the last good save.

pub fn keep(take next: List<Rename>, is_stored: Bool) {
  @renames = take next
  if is_stored { @stored_renames = copy @renames }
}

pub fn drop_unstored() { @renames = copy @stored_renames }

// What someone has picked. A category among it takes its new name, and its old one after an Undo.
pub helper following_pick() {
  var as_picked = List<Goods>()
  var renames_when_picked = List<Rename>()

  // A merge can make two of them one.
  pub live goods: List<Goods> = Set.of(@as_picked.map(one => followed(one))).keys()

  fn followed(one: Goods) -> Goods {
    :category(name) = one else return one
    :category(renaming.followed(name, @renames_when_picked, @renames))
  }

  pub fn set(take picked: List<Goods>) {
    (@as_picked, @renames_when_picked) = (take picked, copy @renames)
  }
}
