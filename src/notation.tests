test "cuts are single digits, or numbers with spaces between them" {
  expect parse_cuts("0135", 4) == [0, 1, 3, 5]
  expect parse_cuts("0 10\t 3", 3) == [0, 10, 3]
  expect parse_cuts("12", 1) == [12]
  expect parse_cuts("12", none) == [1, 2]
}

test "unreadable or incomplete cuts are refused" {
  expect parse_cuts("", 3) fails :no_cuts
  expect parse_cuts("13", 3) fails :wrong_cut_count(2, 3)
  expect parse_cuts("1355", 3) fails :wrong_cut_count(4, 3)
  expect parse_cuts("13 5", 3) fails :wrong_cut_count(2, 3)
  expect parse_cuts("1?5", 3) fails :bad_cut("?")
  expect parse_cuts("1 -3 5", 3) fails :bad_cut("-3")
  expect parse_cuts("1 2.5 5", 3) fails :bad_cut("2.5")
  expect parse_cuts("1 99999999999999999999 5", 3) fails :bad_cut("99999999999999999999")
}
