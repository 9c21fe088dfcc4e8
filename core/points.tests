test "a range includes both of its ends" {
  items = Point.new("items", [
    Bin.at_most("owed", -1),
    Bin.exactly("empty", 0),
    Bin.between("few", 1, 9),
    Bin.at_least("many", 20),
  ])

  numbers = [Int.min_value(), -1, 0, 1, 9, 10, 19, 20, Int.max_value()]
  expect numbers.map(number => items.bin_for(:number(number))) == [0, 0, 1, 2, 2, none, none, 3, 3]
  expect items.bin_for(:text("0")) is none
}

test "the bin for other values only gets what no bin lists, wherever it stands" {
  card = Point.new("card", [Bin.otherwise("rare"), Bin.one_of("usual", ["visa", "amex"])])
  expect card.bin_for(:text("amex")) == 1
  expect card.bin_for(:text("Amex")) == 0 and card.bin_for(:number(3)) == 0
}

test "bins that share a value are refused" {
  (first, second) = each(
    (Bin.between("a", 1, 5), Bin.between("b", 5, 9)),
    (Bin.exactly("a", 7), Bin.at_least("b", 0)),
    (Bin.one_of("a", ["x", "y"]), Bin.one_of("b", ["y"])),
    (Bin.otherwise("a"), Bin.otherwise("b")),
  )

  expect Point.new("p", [first, second]) fails :bins_overlap("p", "a", "b")
  expect Point.new("p", [second, first]) fails :bins_overlap("p", "b", "a")
}

test "a point needs bins that have names of their own and can be hit" {
  expect Point.new("p", []) fails :no_bins("p")
  expect Point.new("p", [Bin.exactly("a", 1), Bin.exactly("a", 2)]) fails :name_taken("a")
  expect Point.new("p", [Bin.between("a", 2, 1)]) fails :bin_is_empty("p", "a")
  expect Point.new("p", [Bin.one_of("a", [])]) fails :bin_is_empty("p", "a")
}
