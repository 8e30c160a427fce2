// Each row as "number:cell|cell", or as "number:broken at column".
fn outline(text: Str) -> Text {
  read(text)
    .map(row => {
      if row.broken_at is some(column) {
        "{row.number}:broken at {column}"
      } else {
        "{row.number}:{row.cells.join("|")}"
      }
    })
    .join(" ")
}

test "the first line that isn't blank chooses the separator" {
  expect outline("a,b\tc\nd,e") == "1:a,b|c 2:d,e"
  expect outline("a,b\nc\td,e") == "1:a|b 2:c\td|e"
  expect outline("\t \n\u{200b}\t\na,b") == "3:a|b"
  expect outline("\n\ta\n\t\tb") == "2:|a 3:||b"
  expect outline("") == "" and outline(" \n\t\n") == "" and outline(",,\n,") == ""
}

test "cells are unquoted and trimmed, and lose the mark on a formula" {
  expect outline(` a , "b, ""c""" ," d ",9" pie`) == `1:a|b, "c"|d|9" pie`
  expect outline("\u{feff}\"a\",\u{a0}b,\u{200e},c\r\nd\r\n") == "1:a|b||c 2:d"
  expect outline("a\t\t\"b\"\t\t \"c\td\" ") == "1:a||b||c\td"
  expect outline("'=1,''=1, '+1,'t Hooft,=2") == "1:=1|'=1|+1|'t Hooft|=2"
}

test "blank rows have numbers, and the lines inside a cell don't" {
  expect outline("\na\n\"b\n\nc\"\n , \n\"\"\nd") == "2:a 3:b\n\nc 6:d"
}

test "a broken quote is placed by its row and column, and the rows after it are still read" {
  expect outline("a,b\n\"c,d\ne,f") == "1:a|b 2:broken at 0"
  expect outline("a\n\n\"b,\nc\",9\" pie,,\"d") == "1:a 3:broken at 3"
  expect outline("a\nb,\"c\" d,e\nf,g\n\"h\"\"") == "1:a 2:broken at 1 3:f|g 4:broken at 0"
  expect outline("a\tb\n \"c\" \t\"d\" and \"e\"\tf") == "1:a|b 2:broken at 1"
}

test "a row can be over a megabyte long" {
  expect read("a,{"b".repeat(1_100_000)}\nc").map(row => row.cells.size) == [2, 1]
}
