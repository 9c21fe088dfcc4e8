// Tells plans apart without keeping a copy of either.
import codec
import json
import sha256
import ./plan { Plan }

// Returns a hash of every declaration.
//
// Careful: each saved run holds this hash, so changing what's encoded here makes every run that a
// user has saved unreadable. That includes the order of the tuples, and the fields and cases of
// Bin, Group, Condition and Rule and of all that's in them, even just their names. The compiler
// doesn't notice such a change, but saved.tests does.
pub fn fingerprint_of(plan: Plan) -> Text {
  points = plan.points.map(point => (point.name, point.bins, point.groups))
  tables = plan.tables.map(table => (table.name, table.goal, table.axes))
  codec.hex(sha256.sha256(json.encode((points, tables, copy plan.rules))))
}
