// Why a line couldn't be carried out. Unlike one that's rejected, it may have been saved.
import error
import tasks
import server/store
import ./rejection { Rejection }
import ./state { database }

const max_search_time = 10s

// The status of the store's error when it can't take a line, and doesn't say why.
const store_unavailable = 503

pub table Outage | advice: Str {
  memory         | "the server needs more memory before you send this line and those after it again"
  damaged        | "the saved data is damaged, so this line will fail until it's restored"
  other          | "send this line and those after it again"
}

pub fn Outage.reply(self) -> Text { "ERR down {@advice}" }

pub fn Outage.of_stop(reason: tasks.StopReason) -> Outage {
  if reason is :memory { :memory } else { :other }
}

fn Outage.of_error(failure: error.Error) -> Outage {
  match failure.cause {
    :no_memory => :memory
    :damaged => :damaged
    else => if failure.status == store_unavailable and has_damaged_rows() {
      :damaged
    } else {
      :other
    }
  }
}

pub data Down {
  outage: Outage,
  fewer_may_work: Bool,  // Nothing was saved, and just one of the lines may be to blame.
}

// Runs the work in a task of its own, so that whatever stops it doesn't end the connection too.
pub fn contain(
  work: concurrent fn() -> List<Text> fails Rejection | Down | error.Error,
) -> List<Text> {
  tasks.isolated(work) catch e {
    match e {
      Rejection(rejection) => fail rejection
      Down(down) => fail down
      error.Error(failure) => {
        Log.line("the store failed: {failure}")
        fewer_may_work = failure.had_no_effect() and failure.cause is :no_memory | :damaged
        fail Down { outage: Outage.of_error(failure), fewer_may_work }
      }
      tasks.StopReport(stop) => {
        // A change that reads a damaged row is stopped, where a query gets an error.
        outage = if stop.code == "damaged_row" {
          Outage.damaged
        } else {
          Outage.of_stop(stop.reason)
        }

        fail Down { outage, fewer_may_work: not stop.had_side_effect }
      }
    }
  }
}

// Once the store can't merge a damaged file, it refuses new trips with the same error as on a slow
// disk. Reading every row tells the two apart, if there's time.
fn has_damaged_rows() -> Bool {
  limits = tasks.Limits { stop_after_cancel: 0s }
  _ = tasks.limit_waits(max_search_time, () => {
    tasks.isolated(
      limits: limits,
      () => store.read_state(database.state(), state => state.read_disk_rows()),
    )
  }) catch e {
    return e is error.Error { cause: :damaged, .. }
  }

  false
}
