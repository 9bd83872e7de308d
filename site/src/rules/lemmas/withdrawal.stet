// Why a receipt is enough to get back the book from before an increase.
part of withdrawal

spec fn are_old_agreements(
  found: Map<AgreementId, Agreement>,
  undone: Receipt,
  all: Agreements,
) -> Bool {
  (every id, _ in found { all.by_id.has(id) })
    and every id, one in all.by_id { found.get(id) == old_agreement(undone, id, one) }
}

spec fn have_same_entries(a: Map<AgreementId, Agreement>, b: Map<AgreementId, Agreement>) -> Bool {
  every id: AgreementId { a.get(id) == b.get(id) }
}

proof fn nothing_is_edited(before: Book, after: Book, plan: Increase, last: Receipt) {
  require is_plan_for(before, plan) and before.turns_into(after, plan)
  require last.records(before, after, plan.products)
  claim every product in after.products {
    if last.by_product.get(product.id) is some(it) { still_has(after, product, it.after) }
  }
}

proof fn everything_goes_back(before: Book, after: Book, plan: Increase, undone: Receipt) {
  require is_plan_for(before, plan) and before.turns_into(after, plan)
  require undone.records(before, after, plan.products)
  claim every at, product in after.products {
    identical(old_product(undone, product), before.products[at])
  }

  claim if old_agreements(undone, after.agreements) returns found {
    have_same_entries(found, before.agreements.by_id)
      and after.agreements.with_only(found) is not none
  }

  prove every id, one in after.agreements.by_id {
    old_agreement(undone, id, one) == before.agreements.by_id.get(id)
  } by {
    agreement_goes_back(before, after, plan, undone, id, one)
  }
}

proof fn agreement_goes_back(
  before: Book,
  after: Book,
  plan: Increase,
  undone: Receipt,
  id: AgreementId,
  one: Agreement,
) {
  require is_plan_for(before, plan) and before.turns_into(after, plan)
  require undone.records(before, after, plan.products) and after.agreements.by_id.get(id) == one
  claim old_agreement(undone, id, one) == before.agreements.by_id.get(id)

  // The receipt has each net price on a picked product, and the increase touched no other
  // agreement.
  if not (one.kind == :net and one.goods is :product(picked) and plan.products.has(picked)) {
    prove before.agreements.by_id.get(id) == one
  }
}

proof fn same_quote(before: Agreements, back: Agreements, order: Order) {
  require have_same_entries(back.by_id, before.by_id)
  claim quote(back, order) == quote(before, order)
}
