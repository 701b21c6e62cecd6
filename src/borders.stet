// Counts an experiment's borders, which are the pairs of zones that touch. The number isn't stored,
// so it's right for data of any age.
import ./state { State, ZoneKey }
import ./validity { has_valid_plans, lists_neighbors_once }
import ./values { Name }

// This reads each of the plan's zones.
pub fn count(state: State, name: Name) -> Int {
  claim if is_sound(state) { result == all(state, name).size }

  zones = state.neighbors.keys_in(:under(name))
  var listed = 0
  for done, zone in zones {
    invariant listed == sides(state, zones[..done]).size

    listed += state.neighbors.read(zone, around => around.zones.size) else panic("it has a row")
  }

  proof same_members_sorted(zones, zones_of(state, name), (first, second) => first < second)
  proof if is_sound(state) { half_are_in_order(sides(state, zones)) }

  listed / 2  // Each border is listed by both of its zones.
}

// The same number without reading any zone, for STATUS, which may be polled. A proof can't see an
// index's total, so START, which can't be undone, uses `count`.
pub fn quick_count(state: State, name: Name) -> Int {
  state.neighbors.sum_by(it => it.experiment, name) / 2
}

// ## For claims

pub type Pair = (Name, Name)

spec fn is_sound(state: State) -> Bool { has_valid_plans(state) and lists_neighbors_once(state) }

// The experiment's borders, each with its zones in order.
pub spec fn all(state: State, name: Name) -> [Pair] {
  opaque
  sides(state, zones_of(state, name)).filter(pair => pair.0 < pair.1)
}

// Two zones that touch count once, whichever is named first, and no others count.
pub proof fn each_border_counts_once(state: State, name: Name, zone: Name, other: Name) {
  spec borders = all(state, name)

  require is_sound(state)

  claim borders.all_distinct(pair => pair)
  claim state.touches(name, zone, other)
    == (borders.has((zone, other)) or borders.has((other, zone)))
  claim not (borders.has((zone, other)) and borders.has((other, zone)))
}

spec fn zones_of(state: State, name: Name) -> [ZoneKey] {
  opaque

  claim result.strictly_sorted((first, second) => first < second)
  claim every key: ZoneKey {
    result.has(key) == (key.0 == name and state.neighbors.row(key) is not none)
  }

  state.neighbors.entries().map(row => row.0).filter(key => key.0 == name)
}

// Each of these zones, paired with each of its neighbors.
spec fn sides(state: State, zones: [ZoneKey]) -> [Pair] {
  claim every pair: Pair {
    result.has(pair)
      == any zone in zones { zone.1 == pair.0 and state.touches(zone.0, zone.1, pair.1) }
  }

  claim if lists_neighbors_once(state) and zones.all_distinct(zone => zone.1) {
    result.all_distinct(pair => pair)
  }

  last = zones.last() else return []
  around = state.neighbors.row(last)?.zones else []
  sides(state, zones[..zones.size - 1]) + around.map(other => (last.1, other))
}

proof fn half_are_in_order(pairs: [Pair]) {
  require pairs.all_distinct(pair => pair)
  require every pair in pairs { pair.0 != pair.1 and pairs.has((pair.1, pair.0)) }
  claim pairs.size == 2 * pairs.filter(pair => pair.0 < pair.1).size

  rising = pairs.filter(pair => pair.0 < pair.1)
  falling = pairs.filter(pair => not (pair.0 < pair.1))
  pigeonhole(rising, pair => (pair.1, pair.0), falling)
  pigeonhole(falling, pair => (pair.1, pair.0), rising)
}
