// Gathers the schedules that a request's label depends on.
import ./schedule { Schedule }
import ./state { State }
import ./values { Name }

// A zone's schedule, and those of the zones that touch it.
pub data Area { own: Frozen<Schedule>, neighbors: List<Frozen<Schedule>> }

// Returns none if the zone has no schedule.
pub fn around(state: State, name: Name, zone: Name) -> Area? {
  own = try state.schedules.get((name, zone))
  neighbors = state.neighbors_of(name, zone).map(other => {
    state.schedules.get((name, other)) else panic("only zones with schedules can touch")
  })

  Area { own, neighbors }
}
