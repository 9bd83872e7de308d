// All the agreements that have been saved, and which of them decides an order.
import json { Json }
import ./agreement { Agreement, AgreementId, Buyers, Flaw, Goods }
import ./catalog { Customer, Order, Product }

pub type Agreements {
  pub readonly by_id: Map<AgreementId, Agreement> = Map(),
  pub readonly next_id: Int = 1,
}
  // Two overlapping agreements of equal rank are never both saved.
  // allow(slow-guard): it runs only when the user's own book is read.
  claim every id, one in @by_id {
    every other_id, other in @by_id { id == other_id or not one.clashes_with(other) }
  }
  claim every id, one in @by_id { one.flaw() is none and Int(id) < @next_id }

// Reading checks the claims above, so a file that was edited by hand can't get round them.
pub Agreements is Json

pub fn Agreements.new() -> Agreements { Agreements {} }

pub type Refusal = flawed(Flaw) | clash(AgreementId) | deleted

// Why this can't be saved, as a new agreement or in place of the one with this id.
pub fn Agreements.refusal(self, id: AgreementId?, new: Agreement) -> Refusal? {
  if id is some(known) and not @by_id.has(known) { return :deleted }
  if new.flaw() is some(flaw) { return :flawed(flaw) }
  for other_id, other in @by_id {
    if id != other_id and new.clashes_with(other) { return :clash(other_id) }
  }

  none
}

// Adds an agreement, or replaces the one with this id.
pub fn Agreements.save(edit self, id: AgreementId?, new: Agreement) -> ignorable AgreementId {
  spec is_clear = every other_id, other in old @by_id {
    id == other_id or not new.clashes_with(other)
  }

  spec is_known = if id is some(known) { (old @by_id).has(known) } else { true }

  claim succeeds == (new.flaw() is none and is_clear and is_known)
  claim if fails { identical(self, old self) } else { @by_id.get(result) == new }
  claim every other_id, other in old @by_id { id == other_id or @by_id.get(other_id) == other }
  claim if succeeds {
    if id is none { not (old @by_id).has(result) } else { id == result }
  }

  claim if succeeds {
    every other_id, _ in @by_id { other_id == result or (old @by_id).has(other_id) }
  }

  if @refusal(id, new) is some(reason) { fail reason }
  place = id else AgreementId(@next_id)
  if id is none { @next_id += 1 }
  @by_id[place] = new
  place
}

// These in place of all that are saved, or none if they break the rules.
pub fn Agreements.with_only(self, by_id: Map<AgreementId, Agreement>) -> Agreements? {
  claim if result is some(all) { identical(all.by_id, by_id) and all.next_id == @next_id }
  claim (result is not none) == every id, one in by_id {
    one.flaw() is none
      and Int(id) < @next_id
      and every other_id, other in by_id { id == other_id or not one.clashes_with(other) }
  }

  are_sound = by_id.all((id, one) => {
    one.flaw() is none
      and Int(id) < @next_id
      and by_id.all((other_id, other) => id == other_id or not one.clashes_with(other))
  })

  if are_sound { Agreements { ..self, by_id } } else { none }
}

pub fn Agreements.filter(self, is_kept: pure fn(AgreementId, Agreement) -> Bool) -> Agreements {
  Agreements { by_id: @by_id.filter(is_kept), next_id: @next_id }
}

pub spec fn Agreements.is_part_of(self, all: Agreements) -> Bool {
  every id, one in @by_id { all.by_id.get(id) == one }
}

pub fn Agreements.remove(edit self, id: AgreementId) {
  claim @adds_nothing_to(old self)
  claim every other_id, other in old @by_id {
    @by_id.get(other_id) == unless(other_id == id, other)
  }

  @by_id.retain((other, _) => other != id)
}

pub fn Agreements.remove_for(edit self, buyers: Buyers) {
  claim @lacks_only_those_for(buyers, old self)

  @by_id.retain((_, one) => one.buyers != buyers)
}

pub fn Agreements.remove_on(edit self, goods: Goods) {
  claim @lacks_only_those_on(goods, old self)

  @by_id.retain((_, one) => one.goods != goods)
}

pub spec fn Agreements.lacks_only_those_for(self, buyers: Buyers, before: Agreements) -> Bool {
  @adds_nothing_to(before)
    and every id, one in before.by_id { @by_id.get(id) == unless(one.buyers == buyers, one) }
}

pub spec fn Agreements.lacks_only_those_on(self, goods: Goods, before: Agreements) -> Bool {
  @adds_nothing_to(before)
    and every id, one in before.by_id { @by_id.get(id) == unless(one.goods == goods, one) }
}

// The next id stays too, so a deleted agreement's is never used again.
spec fn Agreements.adds_nothing_to(self, before: Agreements) -> Bool {
  @next_id == before.next_id and every id, _ in @by_id { before.by_id.has(id) }
}

spec fn unless(is_deleted: Bool, one: Agreement) -> Agreement? {
  if is_deleted { none } else { one }
}

// The agreement that decides an order, or none if that's left to the list price.
pub fn Agreements.winner(self, order: Order) -> AgreementId? {
  claim (result is none) == every _, one in @by_id { not one.covers(order) }

  // It's never a tie, so the order in which agreements were saved makes no difference.
  claim if result is some(id) {
    @by_id.get(id) is some(best) and best.covers(order) and every other_id, other in @by_id {
      other_id == id or not other.covers(order) or other.rank() < best.rank()
    }
  }

  var best: AgreementId? = none, best_rank = -1
  for id, one in @by_id {
    invariant match best {
      some(found) =>
        @by_id.get(found) is some(so_far) and so_far.covers(order) and so_far.rank() == best_rank
      none => best_rank == -1
    }

    invariant every other_id, other in @by_id {
      _rest.has(other_id) or not other.covers(order) or other.rank() <= best_rank
    }

    if one.covers(order) and one.rank() > best_rank { (best, best_rank) = (id, one.rank()) }
  }

  best
}
