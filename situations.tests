test "an empty cart with an expired coupon is noticed as missing" {
  var shop = Plan.new()
  shop.point("items", [Bin.exactly("empty", 0), Bin.at_least("some", 1)])
  shop.categories("coupon", ["valid", "expired"])
  shop.combinations("carts", ["items", "coupon"])

  var suite = Run.new(shop), checkout = suite.start_test("checkout")
  for (items, coupon) in [(0, "valid"), (2, "valid"), (5, "expired")] {
    suite.observe(edit checkout, [number("items", items), text("coupon", coupon)])
  }

  found = suite.report().sections.flat_map(section => section.holes)
  expect found.map(hole => hole.sides.flat_map(side => side.bins)) == [["empty", "expired"]]
}
