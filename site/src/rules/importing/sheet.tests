fn customers(text: Str) -> Sheet { read(text, :customers) }

fn described(sheet: Sheet) -> List<Text> {
  sheet.rows.map(
    row => "{row.number} {row.cells.get(:customer) else "-"}|{row.cells.get(:group) else "-"}"
  )
}

test "headings match in any order and case, whatever the line ends" {
  (mark, end) = (each("", "\u{feff}"), each("\n", "\r\n", "\r"))
  sheet =
    customers("{mark}\" group\",CUSTOMER\u{a0},Route{end}Cafés, Dock Café ,North{end},Hill{end}")
  expect described(sheet) == ["2 Dock Café|Cafés", "3 Hill|-"]
  expect sheet.ignored.values() == ["Route"] and sheet.bad_rows.is_empty()
}

test "blank rows are skipped but counted, and a line break in a cell isn't" {
  sheet = customers(
    "Customer,Group,Note\n\n , ,\nAnn,,\"two\nlines\"\n,,a note\n\"B, \"\"b\"\"\",5\" pipes"
  )
  expect described(sheet) == ["4 Ann|-", `6 B, "b"|5" pipes`]
}

test "a column with no heading counts as ignored only if it holds something" {
  expect customers("Customer,,Group,,Note\nAnn,,,x,").ignored.into_list() == [(3, ""), (4, "Note")]
}

test "a row that runs past the headings is bad, unless those cells are blank" {
  sheet = customers("Customer,Group\nSmith, Ann,Cafés\nBob,,,")
  expect described(sheet) == ["3 Bob|-"]
  expect sheet.bad_rows == [BadRow { number: 2, fault: :too_wide }]
}

test "a quote that isn't closed is blamed on the row that opens it" {
  sheet = customers("Customer,Group\n\"A\nnn\",\n\n\"Bob,\nCy,\n")
  expect sheet.rows.size == 1 and sheet.bad_rows == [BadRow { number: 4, fault: :not_csv }]
}

test "a file that isn't UTF-8 is refused" {
  utf16: List<u8> = "Customer,Group".bytes.flat_map(byte => [byte, 0])
  expect read(utf16, :customers) fails :not_utf8
  expect read([u8(0xff), 0xfe] + utf16, :customers) fails :not_utf8
  expect read(concat(["Customer,Group\nCaf", [u8(0xe9)]]), :customers) fails :not_utf8
}

test "a file needs its columns, once each, but a products file needs only Product" {
  expect customers("") fails :missing([:customer, :group])
  expect customers("Customer\nAnn") fails :missing([:group])
  expect customers("Customer,Group,group") fails :repeated(:group)
  expect customers("\"Customer,Group") fails :bad_headings
  expect read("Cost", :products) fails :missing([:product])
  expect read("Product,Note,Note", :products).rows.is_empty()
}

test "reading a file never panics, whatever is under its headings" (text: Text) {
  _ = customers("Customer,Group\n{text}")
}

test "a name loses an apostrophe only if a download would have added it" {
  for kept in ["'24 Rioja", "'90s", "'00' flour", "'24'", "'12", "'Nduja", "''tis", "'"] {
    expect described(customers("Customer,Group\n{kept}, {kept} ")) == ["2 {kept}|{kept}"]
  }

  expect described(customers("Customer,Group\n'007,'=1+1\n''24 Rioja,'24 \n"))
    == ["2 007|=1+1", "3 '24 Rioja|'24"]
}

test "a name's mark comes off whatever spaces are round it, and so do those behind it" {
  expect described(customers("Customer,Group\n '007 ,'\tAnn")) == ["2 007|Ann"]
}
