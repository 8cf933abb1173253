test "numbers are read as people write them" {
  expect parse("7") == whole(7)
  expect parse("+007.") == whole(7)
  expect parse("45%") == whole(45)
  expect parse("12€") == whole(12)
  expect parse("1,200,300") == whole(1_200_300)
  expect parse(each("-$5", "$-5", "−5", "-5.00")) == whole(-5)
  expect show(parse("$1,200.50")) == "1,200.5"
  expect show(parse("-.05")) == "-0.05"
  expect show(parse("-0")) == "0"
}

test "numbers that are nearly the same stay apart" {
  expect parse("0.30000000000000004") > parse("0.3")
}

test "a word that isn't a number is refused" {
  word = each("", "-", ".", "$", "1.2.3", "1,20", "0,500", "1234,567", "1e5", "7:30", "--1", "2k")
  expect parse(word) fails :not_a_number
}

test "the longest number fits, and a longer one isn't rounded" {
  longest = "-999,999,999,999,999.99999999999999999999"
  expect show(parse(longest)) == longest
  expect parse("1000000000000000") fails :too_long
  expect parse("0.000000000000000000001") fails :too_long
}

test "what's shown reads back the same" (height: Height) { expect parse(show(height)) == height }

test "no word makes the parser panic" (word: Text) {
  _ = parse(word) catch _ { 0 }
}
