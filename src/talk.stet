// Handles one connection: it reads each line, parses it, and sends the reply.
import net
import shared_state
import tasks
import server/listener
import ./commands
import ./plant { Shared }
import ./protocol { Request }
import ./queries

const max_line_size = 256

pub const options: listener.Options = listener.Options {
  shutdown_timeout: 4s,
  files_per_connection: 0,
  limits: tasks.Limits { cpu: :per_slice(10s), memory: 16 << 20 },
}

pub fn handle_connection(edit connection: listener.Connection) {
  loop {
    connection.mark_idle()  // A shutdown doesn't wait for a connection that is between requests.
    text = connection.read_line(max_line_size)
    request = protocol.parse(text) catch error {
      match error {
        // This closes the connection, since the caller may be speaking some other protocol.
        :unknown_command => return connection.send("ERR unknown_command\n")
        :bad_arguments(usage) => connection.send("ERR usage {usage}\n")
      }

      continue
    }

    reply = respond(request) catch refusal { refusal.reply() }
    connection.send(reply)
  }
}

fn respond(request: Request) -> Text {
  match request {
    :change(command) =>
      shared_state.change(Shared, (live, _) => commands.carry_out(edit live, command))
    :read(query) => shared_state.read(Shared, live => queries.answer(live, query))
  }
}

// The listener calls this whenever a connection ends, unless handle_connection returned normally.
pub fn send_goodbye(socket: net.Conn, reason: listener.EndReason) {
  match reason {
    :full => _ = Net.write(socket, "ERR server_full\n")
    :too_long => _ = Net.write(socket, "ERR line_too_long\n")
    :draining | :idle | :stopped(_) | :closed | :aborted => {}
  }
}
