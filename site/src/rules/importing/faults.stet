// What can be wrong with a row of a file.
import ./cells { Misread }
import ./sheet { Column }

pub type Fault =
  | not_csv
  | too_wide
  | blank(Column)
  | misread(column: Column, text: Text, why: Misread)
  | repeated(column: Column, first_row: Int)
  | ambiguous(column: Column, name: Text)
  | new_product_lacks(Column)

pub data BadRow { number: Int, fault: Fault }
