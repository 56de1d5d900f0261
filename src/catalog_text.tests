fn fields(text: Str) -> List<Text> {
  rows(text).map(it => "{it.line_number}: {it.number}|{it.kind}|{it.head}|{it.note}")
}

test "the description is the rest of the line, and quotation marks are ordinary text" {
  expect fields("7, lambs, 12, Texel cross, off grass") == ["1: 7|lambs|12|Texel cross, off grass"]
  expect fields(`9, Ewes, , "Broken" mouth`) == [`1: 9|Ewes||"Broken" mouth`]
  expect fields(`9,"Ewes, old",3`) == [`1: 9|"Ewes|old"|3`]
}

test "a line with a tab splits only at tabs, whatever the other lines do" {
  expect fields("1\tEwes, old\t3\ta, b\tc\t\t\n2, Cows")
    == ["1: 1|Ewes, old|3|a, b c", "2: 2|Cows||"]
  expect fields("\tCows\t2") == ["1: |Cows|2|"]
  expect fields("1, Cows\t") == ["1: 1, Cows|||"]
}

test "a spreadsheet's line endings, byte order mark and odd spaces are dropped" {
  expect fields("\u{feff}Lot,Kind\r\n\t\t\r\n3\u{a0}, COWS \r\n") == ["3: 3|COWS||"]
}

test "only the first line that isn't blank can be a heading" {
  heading = each("Lot", " LOT , Kind", "lOt\tKind")
  expect fields("\n \n{heading}\n3, Cows\nLot, Kind") == ["4: 3|Cows||", "5: Lot|Kind||"]
  expect fields("Lot no, Kind") == ["1: Lot no|Kind||"]
  expect fields(each("", "\n\n", "Lot")).is_empty()
}
