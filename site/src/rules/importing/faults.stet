// What can be wrong with a row of a file.
import ../agreement { AgreementId, Flaw }
import ./cells { Misread }
import ./sheet { Column }

pub type Fault =
  | not_csv
  | too_wide
  | blank(Column)
  | misread(column: Column, text: Text, why: Misread)
  | repeated(column: Column, first_row: Int)
  | ambiguous(column: Column, name: Text)
  | new_product_lacks(Column)
  | unknown(column: Column, name: Text)
  | both(Column, Column)
  | backward
  | flawed(Flaw)
  | clashes_in_book(AgreementId)
  | clashes_in_file(name: Text, row: Int)

pub data BadRow { number: Int, fault: Fault }
