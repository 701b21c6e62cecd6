// Counts an experiment's borders, which are the pairs of zones that touch. The number isn't stored,
// so it's right for data of any age.
import ./state { State }
import ./values { Name }

// This reads each of the plan's zones.
pub fn count(state: State, name: Name) -> Int {
  var sides = 0
  for row in state.neighbors.all().under(name) { sides += row.read(around => around.zones.size) }
  sides / 2  // Each border is listed by both of its zones.
}

// The same number without reading any zone, for STATUS, which may be polled. A proof can't see an
// index's total, so START, which can't be undone, uses `count`.
pub fn quick_count(state: State, name: Name) -> Int {
  state.neighbors.sum_by(it => it.experiment, name) / 2
}
