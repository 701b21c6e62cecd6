// Brings data from before EXTEND existed up to date, by listing its exposed requests.
import server/rules
import ./areas
import ./exposed
import ./state { Experiment, RequestKey, State, Unlisted, database }
import ./validity { is_listed_if_exposed, is_valid, lists_only_requests }
import ./values { Name }

const max_trips_at_once = 5_000

// If this is stopped, the next start goes on.
pub fn list_old_trips() {
  for name in database.state().experiments.all().keys() {
    while database.state().experiments.get(name)?.unlisted is some(:all_trips | :trips_from(_)) {
      database.change(
        rules.no_caller(),
        (state, _) => list_more(edit state, name, max_trips_at_once),
      )
    }
  }
}

fn list_more(edit state: State, name: Name, limit: Size) {
  claim if is_valid(old state) { is_valid(state) }

  experiment = state.experiments.get(name) else panic("nothing is discarded before serving")
  unlisted = add_unlisted(edit state, name, experiment, limit)
  state.experiments.put(name, Experiment { ..experiment, unlisted })
}

// Goes through at most `limit` of the unlisted trips, and returns which are left.
fn add_unlisted(edit state: State, name: Name, experiment: Experiment, limit: Size) -> Unlisted {
  proved require state.experiments.row(name) == experiment
  claim only_lists_more(old state, state)
  claim every id: Name {
    if experiment.unlisted.has(id) and not result.has(id) {
      is_listed_if_exposed(state, (name, id))
    }
  }

  saved = copy state.trips
  var rows = saved.all().under(name), done = 0
  if experiment.unlisted is :trips_from(first) { rows = rows.from((name, first)) }

  for row in take rows {
    invariant only_lists_more(old state, state)
    invariant every other: Name {
      if experiment.unlisted.has(other) and not _rest.rows_left().has((name, other)) {
        is_listed_if_exposed(state, (name, other))
      }
    }

    id = row.key().1
    if done == limit { return :trips_from(id) }
    done += 1

    request = row.value().request else continue
    exposed.list_if_exposed(edit state, name, id, request, areas.around(state, name, request.zone))
  }

  :no_trips
}

spec fn only_lists_more(before: State, after: State) -> Bool {
  identical(after, State { ..before, exposed: after.exposed })
    and (if lists_only_requests(before) { lists_only_requests(after) })
    and every key: RequestKey {
      if before.exposed.row(key) is not none { after.exposed.row(key) is not none }
    }
}
