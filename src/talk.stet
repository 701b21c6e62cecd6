// Handles one connection. A write gets its reply only once it's safely on disk, and a read sees
// only what's on disk.
import error
import net
import server/listener
import server/rules
import server/store
import ./commands
import ./protocol
import ./queries
import ./rejection { Rejection }
import ./state { database }

const max_line_size = 1 << 20

pub const options: listener.Options = listener.Options {
  idle_timeout: 1h,  // A feed may be quiet for a long time at night.
  request_read_timeout: 60s,
  shutdown_timeout: 4s,
  files_per_connection: 0,
}

pub fn handle_connection(edit connection: listener.Connection) {
  loop {
    connection.mark_idle()  // A shutdown doesn't wait for a connection that is between requests.
    line = connection.read_line(max_line_size)
    if line.trim().is_empty() { continue }

    reply = respond(line) catch e {
      match e {
        // The client may be speaking another protocol, so its later lines mustn't run as commands.
        Rejection(:unknown_command) => {
          return connection.send("{Rejection.unknown_command.reply()}\n")
        }
        Rejection(rejection) => rejection.reply()
        error.Error(failure) => {
          Log.line("the store failed: {failure}")
          return connection.send("ERR down send every line that has no OK again\n")
        }
      }
    }

    connection.send("{reply}\n")
  }
}

fn respond(line: [u8]) -> Text {
  match protocol.parse(line) {
    :query(name, query) =>
      store.read_state(database.state(), state => queries.reply(state, name, query))
    :command(name, command) =>
      database.change(rules.no_caller(), (state, _) => commands.reply(edit state, name, command))
  }
}

pub fn send_goodbye(socket: net.Conn, reason: listener.EndReason) {
  match reason {
    :full => _ = Net.write(socket, "ERR busy the server has no room for this connection\n")
    :too_long => _ = Net.write(socket, "ERR too_long a line is at most {max_line_size} bytes\n")
    :draining | :idle | :stopped(_) | :closed | :aborted => {}
  }
}
