// The cuts of a schedule's only key, without --fill.
fn cuts_in(value: Str, pins: PinCount?) -> List<Depth?> {
  Notation.of([value], pins, none).parse_cuts(value)
}

test "cuts are single digits, or numbers with spaces between them" {
  expect cuts_in("0135", 4) == [0, 1, 3, 5]
  expect cuts_in("0 10\t 3", 3) == [0, 10, 3]
  expect cuts_in("12", 1) == [12]
  expect cuts_in("12", none) == [1, 2]
}

test "unreadable or incomplete cuts are refused" {
  expect cuts_in("", 3) fails :no_cuts
  expect cuts_in("13", 3) fails :wrong_cut_count(2, 3)
  expect cuts_in("1355", 3) fails :wrong_cut_count(4, 3)
  expect cuts_in("13 5", 3) fails :wrong_cut_count(2, 3)
  expect cuts_in("1?5", 3) fails :bad_cut("?")
  expect cuts_in("1 -3 5", 3) fails :bad_cut("-3")
  expect cuts_in("1 2.5 5", 3) fails :bad_cut("2.5")
  expect cuts_in("1 99999999999999999999 5", 3) fails :bad_cut("99999999999999999999")
}

test "a run is told of a bad cut or a wrong count before it's told that it's unclear" {
  notation = Notation.of(["100 1 1"], 3, none)
  expect notation.parse_cuts("123") fails :unclear_cuts("123")
  expect notation.parse_cuts("12") fails :wrong_cut_count(2, 3)
  expect notation.parse_cuts("12?") fails :bad_cut("?")
}

test "with a range over 9, a run needs spaces whatever its count, unless it has a bad cut" {
  notation = Notation.of([], each(none, 3), Range { low: 0, high: 10 })
  expect notation.parse_cuts(each("12", "123", "1???", "1? x 3")) fails :cuts_run_together
  expect notation.parse_cuts(each("1?x", "x 1? 3")) fails :bad_cut("x")
  expect notation.parse_cuts("12 ? 3") == [12, none, 3]
}
