import system { FakeDisk }
import server/saved_state
import server/saved_state_disk
import ./exposed { listed, state_with_requests }
import ./helpers { send_all }

test "an older build's requests are listed too, in steps of any size" {
  var state = state_with_requests()
  state.exposed.clear()
  _ = state.experiments.update("x", experiment => { experiment.unlisted = :all_trips })

  limit = each(1..8)
  for _ in 0..6.ceil_div(limit) {
    expect state.experiment("x").unlisted is not :no_trips
    list_more(edit state, "x", limit)
  }

  expect state.experiment("x").unlisted is :no_trips
  expect listed(state) == ["after", "beside"]
}

test "a start lists every older experiment's requests, so that EXTEND finds them"
    with Fs, Disk, FileInfo, FileControl = FakeDisk.new() {
  with saved_state.Store = saved_state_disk.open_in(database, "data") {
    for name in ["x", "y"] {
      database.change(rules.no_caller(), (state, _) => {
        send_all(edit state, ["EXPERIMENT {name} 0 60", "SCHEDULE {name} a 08:00 on 09:00"])
        send_all(edit state, ["START {name}", "REQUEST {name} t 09:30 a"])
        for key in state.exposed.all().keys() { state.exposed.remove(key) }
        _ = state.experiments.update(name, experiment => { experiment.unlisted = :all_trips })
      })
    }

    list_old_trips()
    for name in ["x", "y"] {
      line = "EXTEND {name} a 09:00 on 10:00"
      expect database.change(rules.no_caller(), (state, _) => helpers.verdict(edit state, line))
        == "conflict"
    }
  }
}
