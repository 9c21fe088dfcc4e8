import ./conditions { Condition }
import ./points { Bin }

fn sample_points() -> List<Point> {
  var currency = Point.new("currency", bins_for(["USD", "EUR", "GBP", "JPY", "CNY", "BTC"]))
  currency.add_group("European", ["EUR", "GBP"])
  currency.add_group("foreign", ["European", "JPY", "CNY"])
  [Point.new("action", bins_for(["pay", "refund", "cancel"])), currency]
}

fn bins_for(names: [Text]) -> List<Bin> { names.map(name => Bin.one_of(name, [name])) }
fn currencies(bins: [Int]) -> Text { phrase(sample_points()[1], bins) }

test currencies {
  [1]                => "EUR"
  [0, 1, 3]          => "USD, EUR or JPY"
  [1, 2]             => "any European"
  [1, 2, 3]          => "any European or JPY"
  [1, 2, 3, 4]       => "any foreign"
  [1, 2, 3, 4, 5]    => "any foreign or BTC"
  [0, 2, 3, 4, 5]    => "anything but EUR"
  [0, 1, 2, 3, 4, 5] => "anything"
}

test spelled {
  "gift card"   => "gift card"
  "order"       => "order"
  "1-9 €"       => "1-9 €"
  "10 or more"  => `"10 or more"`
  "Anything"    => `"Anything"`
  "red, green"  => `"red, green"`
  "12\" disc"   => `"12\" disc"`
  "cash "       => `"cash "`
  "\t"          => `"\t"`
  "a\u{a0}or b" => "\"a\u{a0}or b\""
}

test "a point that's wholly in a hole is mentioned last" {
  refund = Condition { point: 0, bins: [1] }
  any_action = Condition { point: 0, bins: [0, 1, 2] }
  foreign = Condition { point: 1, bins: [1, 2, 3, 4] }
  any_currency = Condition { point: 1, bins: [0, 1, 2, 3, 4, 5] }
  expect describe_hole(sample_points(), [refund, foreign])
    == "action is refund, and currency is any foreign"
  expect describe_hole(sample_points(), [refund, any_currency])
    == "action is refund, for any currency"
  expect describe_hole(sample_points(), [any_action, any_currency]) == "any action and any currency"
}

test "a sequence names every step" {
  steps = [Condition { point: 0, age: 1, bins: [1, 2] }, Condition { point: 0, bins: [0, 1, 2] }]
  expect describe_hole(sample_points(), steps) == "action is refund or cancel, then anything"
}
