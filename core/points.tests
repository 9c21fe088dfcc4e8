test "a range includes both of its ends" {
  items = Point.new("items", [
    Bin.at_most("owed", -1),
    Bin.exactly("empty", 0),
    Bin.between("few", 1, 9),
    Bin.at_least("many", 20),
  ])

  numbers = [Int.min_value(), -1, 0, 1, 9, 10, 19, 20, Int.max_value()]
  expect numbers.map(number => items.bin_for(:number(number))) == [0, 0, 1, 2, 2, none, none, 3, 3]
  expect items.bin_for(:text("0")) is none
}

test "the bin for other values only gets what no bin lists, wherever it stands" {
  card = Point.new("card", [Bin.otherwise("rare"), Bin.one_of("usual", ["visa", "amex"])])
  expect card.bin_for(:text("amex")) == 1
  expect card.bin_for(:text("Amex")) == 0 and card.bin_for(:number(3)) == 0
}

test "bins that share a value are refused" {
  (first, second) = each(
    (Bin.between("a", 1, 5), Bin.between("b", 5, 9)),
    (Bin.exactly("a", 7), Bin.at_least("b", 0)),
    (Bin.one_of("a", ["x", "y"]), Bin.one_of("b", ["y"])),
    (Bin.otherwise("a"), Bin.otherwise("b")),
  )

  expect Point.new("p", [first, second]) fails :bins_overlap("p", "a", "b")
  expect Point.new("p", [second, first]) fails :bins_overlap("p", "b", "a")
}

test "a point needs bins that have names of their own and can be hit" {
  expect Point.new("p", []) fails :no_bins("p")
  expect Point.new("p", [Bin.exactly("a", 1), Bin.exactly("a", 2)]) fails :name_taken("a")
  expect Point.new("p", [Bin.between("a", 2, 1)]) fails :bin_is_empty("p", "a")
  expect Point.new("p", [Bin.one_of("a", [])]) fails :bin_is_empty("p", "a")
}

fn values_of(bins: [Bin]) -> List<Value> {
  point = Point.new("p", bins)
  List.filled_by(bins.size, at => point.value_in(at))
}

test "a range's value is its number nearest to zero, and a list's is its first text" {
  ranges = [Bin.at_most("low", -2), Bin.between("middle", -1, 5), Bin.at_least("high", 10)]
  expect values_of(ranges) == [:number(-2), :number(0), :number(10)]
  expect values_of([Bin.one_of("euro", ["euro", "EUR"])]) == [:text("euro")]
}

fn other_value(bins: [Bin]) -> Value { values_of([Bin.otherwise("rest")] + bins)[0] }

test "the value for other values is a number if only ranges are listed, and one is free" {
  expect other_value([]) == :number(0)
  expect other_value([Bin.between("a", 0, 3), Bin.at_most("b", -1)]) == :number(4)
  expect other_value([Bin.at_least("a", Int.min_value() + 1)]) == :number(Int.min_value())
  expect other_value([Bin.at_most("a", Int.max_value() - 1)]) == :number(Int.max_value())
}

test "the value for other values is otherwise a text that isn't listed" {
  expect other_value([Bin.at_most("a", 0), Bin.at_least("b", 1)]) == :text("other")
  expect other_value([Bin.exactly("a", 1), Bin.one_of("b", ["x"])]) == :text("other")
  expect other_value([Bin.one_of("a", ["other?", "other"])]) == :text("other??")
}
