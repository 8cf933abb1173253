import sim
import ./height { show, whole }

fn parted(line: Str) -> Text? {
  split(line, separator_of(line)).map(cells => cells.join("|"))
}

test "cells are parted by tabs, else semicolons, else commas" {
  expect parted("a;b\tc,d") == "a;b|c,d"
  expect parted("a;7,5") == "a|7,5"
  expect parted(" a , b c,,") == "a|b c||"
  expect parted("\t\"a\"\t\t \"b\"") == "|a||b"
}

test "a cell in quotes may hold the separator, or a quote" {
  expect parted(`"TESCO, LEEDS", " THE ""OLD"" BOILER " ,"",""""`)
    == `TESCO, LEEDS|THE "OLD" BOILER||"`
  expect parted(each(`a,"b,c`, `a,"b""`, `"`)) is none
}

test "quotes that don't enclose a cell are kept as they're written" {
  expect parted(`5" nails,"5"0,"a "b" c"`) == `5" nails|"5"0|"a "b" c"`
}

type Pieces = List<u8> where it.size <= 5
type Contents = List<Pieces> where 1 <= it.size <= 5

test "any cells are read back as they were saved" (contents: Contents, separator: Separator) {
  alphabet = ["a", "é", "\"", ",", ";", "\t", " "]
  cells = contents.map(pieces => "{pieces.map(n => alphabet[n % 7]).join("").trim()}")
  saved = cells.map(cell => {
    quoted = "\"{cell.replace("\"", "\"\"")}\""
    needs_quotes = cell.has(separator) or cell.starts_with("\"")
    sim.one_of([quoted, " {quoted} ", if needs_quotes { quoted } else { " {cell}" }])
  })

  expect split(saved.join("{Char(separator)}"), separator) == cells
}

test "a cell gives just one number, and parentheses put it below zero" (size: Height) {
  expect number(show(size)) == size
  expect number("({show(size.abs())})") == -size.abs()
}

test "a cell's number may have a symbol" {
  expect number(each("($1,200)", "( 1200 )", "-£1,200.00")) == whole(-1200)
}

test "a cell that isn't just one number gives none" {
  cell = each("", "7:30", "72 kg", "7,5", "1 2", "$ 500", "(50", "()", "(-50)", "1234567890123456")
  expect number(cell) is none
}
