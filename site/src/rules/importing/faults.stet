// What can be wrong with a row of a file.

pub type Fault = not_csv | too_wide

pub data BadRow { number: Int, fault: Fault }
