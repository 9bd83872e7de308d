// Why an agreement can't be saved, in the same words for the editor, an import and a merge.
import ../rules/agreement { AgreementId, Flaw }
import ../rules/agreement_form { Gap }
import ../rules/agreements { Refusal }
import ../rules/book { Book }
import ./words

pub table gap_text(gap: Gap) -> Str {
  :buyers    => "Pick who it's for from the list."
  :goods     => "Pick what it's on from the list."
  :first_day => "Give it a first day."
  :backward  => "Its last day is before its first."
  :tier      => "Each row needs a quantity and an amount."
  :unnamed   => "Give it a name."
}

pub table flaw_text(flaw: Flaw) -> Str {
  :no_tiers          => "Add at least one row."
  :repeated_quantity => "Two rows start at the same quantity."
  :discount_over_100 => "A discount can't be over 100%."
  :no_product        => "A net price or a promise has to be on one product."
  :no_last_day       => "A promise needs a last day."
}

pub fn refusal_text(book: Book, refusal: Refusal) -> Text {
  match refusal {
    :flawed(flaw) => flaw_text(flaw)
    :deleted => "This agreement has been deleted in another tab."
    :clash(id) => "{overlap_in_book(book, id)} Change the dates of one of them."
  }
}

pub fn overlap_in_book(book: Book, other: AgreementId) -> Text {
  overlap("This overlaps", with_period(book, other))
}

pub fn overlap_in_file(other: Str, row: Int) -> Text {
  overlap("This overlaps", "“{other}” in row {row}")
}

pub fn overlap_in_merge(book: Book, moving: AgreementId, staying: AgreementId) -> Text {
  opening = "These can't be merged, since {with_period(book, moving)} would overlap"
  overlap(opening, with_period(book, staying))
}

fn overlap(opening: Str, other: Str) -> Text { "{opening} {other}, which has the same rank." }

fn with_period(book: Book, id: AgreementId) -> Text {
  one = book.agreement(id) else panic("a clash is with an agreement in the book")
  "“{one.name}” ({words.period(one.period)})"
}
