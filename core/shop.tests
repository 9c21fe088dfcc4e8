// A small plan that the other tests share.
import ./plan { Plan, Reading, Selection }
import ./points { Bin }

// It has 3 + 3 + 3 bins and 9 combinations, which makes 18 goals.
pub fn plan() -> Plan {
  var shop = Plan.new()
  shop.categories("action", ["pay", "refund", "cancel"])
  shop.categories("currency", ["USD", "EUR", "JPY"])
  shop.point("items", [Bin.exactly("empty", 0), Bin.between("few", 1, 9), Bin.at_least("many", 10)])
  shop.combinations("payments", ["action", "currency"])
  shop
}

pub fn when(point: Str, bins: [Text]) -> Selection { Selection { point, bins: copy bins } }
pub fn action(name: Str) -> Reading { Reading { point: "action", value: :text(name) } }
pub fn currency(name: Str) -> Reading { Reading { point: "currency", value: :text(name) } }
pub fn items(count: Int) -> Reading { Reading { point: "items", value: :number(count) } }
