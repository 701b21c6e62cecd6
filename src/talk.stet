// Handles one connection. A write gets its reply only once it's safely on disk, and a read sees
// only what's on disk.
import error
import net
import server/listener
import server/slots
import server/store
import ./batches
import ./outages { Down, Outage }
import ./protocol { Query, max_line_size }
import ./queries
import ./rejection { Rejection }
import ./state { database }
import ./values { Name }

pub const options: listener.Options = listener.Options {
  idle_timeout: 1h,          // A feed may be quiet for a long time at night.
  request_read_timeout: 1h,  // Through a buffered pipe, that may be in the middle of a line.
  shutdown_timeout: 4s,
  files_per_connection: 0,
  memory_per_connection: 4 * max_line_size,  // A long schedule and its words, or a page of trips.
  // Otherwise a feed that connects during a run of ESTIMATEs waits for all of them, or for 5 s.
  queues_new_callers: false,
}

pub fn handle_connection(edit connection: listener.Connection) {
  loop {
    connection.mark_idle()  // A shutdown doesn't wait for a connection that is between requests.
    line = connection.read_line(max_line_size)
    if line.trim().is_empty() { continue }

    waiting = connection.buffered()
    replies = outages.contain(() => respond(line, waiting)) catch e {
      match e {
        // The client may be speaking another protocol, so its later lines mustn't run as commands.
        Rejection(:unknown_command) => {
          return connection.send("{Rejection.unknown_command.reply()}\n")
        }
        Rejection(rejection) => [rejection.reply()]
        Down(down) => return connection.send("{down.outage.reply()}\n")
      }
    }

    for _ in 1..replies.size { connection.skip_line() }
    connection.send("{replies.join("\n")}\n")
    connection.flush()  // The next line may take a long time.
  }
}

// Replies to the line, and maybe to the first few of those that are waiting after it.
fn respond(line: [u8], waiting: [u8]) -> List<Text> {
  match protocol.parse(line) {
    :query(name, query) if query is :estimate(_) => [in_turn(name, () => answer(name, query))]
    :query(name, query) => [answer(name, query)]
    :command(name, command) => batches.run(name, command, waiting)
  }
}

fn answer(name: Name, query: Query) -> Text {
  store.read_state(database.state(), state => queries.reply(state, name, query))
}

// An ESTIMATE of a large plan needs more memory than a connection is given, so each experiment's
// take turns. Other lines don't wait for them.
fn in_turn(name: Name, work: fn() -> Text fails error.Error) -> Text {
  slots.run_when_free(name, () => 1, forever, work) else {
    Log.line("an ESTIMATE didn't get its turn, since the server is shutting down")
    fail Down { outage: :other, fewer_may_work: false }
  }
}

pub fn send_goodbye(socket: net.Conn, reason: listener.EndReason) {
  match reason {
    :full => _ = Net.write(socket, "ERR busy the server has no room for this connection\n")
    :too_long => _ = Net.write(socket, "ERR too_long a line is at most {max_line_size} bytes\n")
    // Memory can run out as a long line is read. The listener then resets the connection, so this
    // ends its output first.
    :stopped(why) if why is :memory | :cpu | :panic => {
      _ = Net.write(socket, "{Outage.of_stop(why).reply()}\n")
      Net.shutdown(socket)
    }
    :draining | :idle | :stopped(_) | :closed | :aborted => {}
  }
}
