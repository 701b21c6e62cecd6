// Counts an experiment's borders, which are the pairs of zones that touch. The number isn't stored,
// so it's right for data of any age.
import ./state { State }
import ./values { Name }

pub fn count(state: State, name: Name) -> Int {
  var sides = 0
  for row in state.neighbors.all().under(name) { sides += row.read(around => around.zones.size) }
  sides / 2  // Each border is listed by both of its zones.
}
